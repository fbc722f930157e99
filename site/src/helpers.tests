// What the tests share: small holes whose answers are easy to work out by hand, and ways to read
// the page back.
import csv
import json
import test_tabs { BrowserTab, css, open_tab, role }
import ./tables/pasted { Pasted }

// The vein overlaps the basalt, which has half a meter of lost core.
pub const rocks = "From,To,Rock\n0,7,BAS\n4,5,QV\n2.5,3,CL\n7,8,DOL"

// There's a trace, a sample across the lost core, a retest, an overlap and an unsampled end.
pub const assays = """
  From,To,Au,Cu
  0,1,<0.2,10
  1,3.5,2,20
  3.5,5,8,NS
  3.5,5,12,
  4.5,6,1,40
  """

// The hole heads east, and drops half a meter in each meter.
pub const survey = "Depth,Azimuth,Dip\n0,90,-30"
pub const collar = "East,North,RL\n100,200,300"

// Three holes, in an order that isn't their names'. A1's BDL has another limit than B2's trace.
pub const three_holes = Pasted {
  rocks: "HoleID,From,To,Rock\nB2,0,4,BAS\nA1,0,2,QV\nC3,0,2,BAS",
  assays: "HoleID,From,To,Au\nA1,0,1,10\nA1,1,1.5,BDL\nA1,1.5,2,<0.2\nb2,0,2,2\nb2,2,3,<0.02",
  survey: "HoleID,Depth,Azimuth,Dip\nA1,0,90,0\nB2,0,0,-90\nC3,0,0,-90",
  collar: "HoleID,East,North,RL\nA1,1100,2000,300\nB2,1000,2000,300\nC3,1200,2000,300",
}

// How one hole of a drawn program is set up.
pub data HoleSetup { is_ticked: Bool, has_collar: Bool, has_readings: Bool, has_bad_row: Bool }

// What the first release saved, once MB had been set to Blend.
pub const kept_choices = `{"rock_overlaps":"shorter","roles":{"MB":"blended"},"conventions":{"substitute":"half","is_negative_below_detection":true,"is_zero_a_result":true},"limits":{},"retests":"latest","sample_overlaps":"later","length":2000,"leftover":"spread","is_down_negative":true}`

pub fn open_tables(rock_log: Str, results: Str, readings: Str = "", start: Str = "") -> BrowserTab {
  tab = open_tab("/")
  tab.click(role(:tab, "Tables"))
  tab.click("Clear all")
  tab.type("Rock log", rock_log)
  tab.type("Assays", results)
  tab.type("Direction readings", readings)
  tab.type("Collar", start)
  tab
}

pub fn open_small_hole() -> BrowserTab { open_tables(rocks, assays, survey, collar) }

// The tables are stored and not typed, which is much quicker.
pub fn open_holes(texts: Pasted = three_holes) -> BrowserTab {
  tab = open_tab("/")
  tab.store(:local, "drill-logs.tables", json.encode(texts))
  tab.click(role(:tab, "Holes"))
  tab
}

// A column of the table of intervals, counting from 1.
pub fn column(tab: BrowserTab, number: Int) -> Text {
  tab.click(role(:tab, "Intervals"))
  tab.texts(css("tbody td:nth-child({number})")).filter(cell => not cell.is_empty()).join(" | ")
}

// These columns of each row of the chosen hole's export.
pub fn exported(tab: BrowserTab, headings: [Text]) -> List<Text> { copy_by(tab, "Copy", headings) }

// The same for the ticked holes.
pub fn exported_ticked(tab: BrowserTab, headings: [Text]) -> List<Text> {
  tab.click(role(:tab, "Holes"))
  copy_by(tab, "Copy ticked holes", headings)
}

// The same for an export that has to ask first, since something was left out.
pub fn exported_anyway(tab: BrowserTab, headings: [Text]) -> List<Text> {
  expect exported(tab, headings).is_empty()
  copy_by(tab, "Go on anyway", headings)
}

// An export is copied and not saved, since Chromium drops a burst of downloads after the tenth.
fn copy_by(tab: BrowserTab, button: Str, headings: [Text]) -> List<Text> {
  tab.set_clipboard("")
  tab.click(button)
  columns_of(tab.copied() else "", headings)
}

pub fn columns_of(copied: Str, headings: [Text]) -> List<Text> {
  if copied.is_empty() { return [] }
  var reader = csv.named_reader(copied, '\t'), rows = List<Text>()
  while reader.next() {
    rows.push(
      headings.map(name => Text(reader.get(name) else panic("it has that column"))).join("|")
    )
  }

  rows
}

pub fn notes_to_check(tab: BrowserTab) -> List<Text> {
  tab.click(css("[role=tab]", showing: "Notes"))
  tab.texts(css("tr:has(.badge.warning) td.wrap"))
}

// The table and the line of each thing that Notes lists as left out.
pub fn lines_left_out(tab: BrowserTab) -> List<Text> {
  tab.click(css("[role=tab]", showing: "Notes"))
  tab.texts(css("tr:has(.badge.danger) button.link"))
}

pub fn retype(tab: BrowserTab, table: Str, text: Str) {
  tab.click(role(:tab, "Tables"))
  tab.type(table, text)
}

import test_tabs { BrowserTab, css, open_tab, role }
import ../helpers {
  columns_of, exported, exported_ticked, lines_left_out, open_holes, open_small_hole, open_tables,
  retype, three_holes,
}
import ../tables/drilling { Kind }
import ../tables/pasted { Pasted }

with test_tabs

fn question(tab: BrowserTab) -> List<Text> { tab.texts(css("dialog h2, dialog p")) }

test "the export and the copy have the chosen hole" {
  tab = open_tables("Hole,From,To,Rock\nA,0,1,QV\nB,0,2,BAS", "Hole,From,To,Au\nA,0,1,9\nB,0,1,4")
  tab.type("Hole", "B")
  tab.click("Export CSV")
  tab.click("Copy")
  file = tab.downloads()[0]

  expect file.name == "B-intervals.csv"
  expect file.text().lines()[1..] == ["B,0.000,2.000,2.000,BAS,0.000,4,1.000,50.0,,,,,,,,,,"]
  expect (tab.copied() else "").contains("B\t0.000\t2.000\t2.000\tBAS\t0.000\t4\t1.000\t50.0")
}

test "the export and the copy have the positions that the page shows" {
  tab = open_small_hole()
  tab.click("Export CSV")
  tab.click("Copy")

  expect tab.downloads()[0].text().lines()[2].contains(",102.598,200.000,298.500,")
  expect (tab.copied() else "").lines()[2].contains("\t102.598\t200.000\t298.500\t")
}

test "a hole with no name and no collar is saved as intervals.csv, with offsets from its top" {
  tab = open_tables("From,To,Rock\n0,4,BAS", "From,To,Au\n0,4,1", "Depth,Azimuth,Dip\n0,90,-30")
  tab.click(role(:tab, "Intervals"))
  expect tab.screen().contains("in metres from the collar")

  tab.click("Export CSV")
  expect question(tab).is_empty()
  file = tab.downloads()[0]
  expect file.name == "intervals.csv"
  expect columns_of(file.text().replace(",", "\t"), [
    "HoleID", "Base_East_offset", "Base_RL_offset",
  ]) == ["|1.732|-1.000", "|3.464|-2.000"]
}

test "a bad row is counted on the tab, and exporting without it has to be confirmed" {
  tab = open_tables("Hole,From,To,Rock\nA,0,2,QV\nA,2,x,BAS\nB,0,1,QV", "")
  expect tab.is_visible("1 left out")

  tab.click("Export CSV")
  tab.click("Cancel")
  expect tab.downloads().is_empty()
  tab.click("Export CSV")
  tab.click("Go on anyway")
  expect tab.downloads().size == 1

  // The other hole only lacks its assays and its direction readings.
  tab.type("Hole", "B")
  expect tab.is_visible("2 to check")
  tab.click("Export CSV")
  expect tab.downloads().size == 2
}

test "copying without a bad result has to be confirmed too, and its core has no grade" {
  tab = open_tables("", "From,To,Au\n0,1,ND\n1,2,4")

  tab.click("Copy")
  tab.click("Cancel")
  expect tab.copied() is none
  tab.click("Copy")
  tab.click("Go on anyway")
  expect (tab.copied() else "").contains(
    "\t0.000\t2.000\t2.000\tNot logged\t0.000\t4\t1.000\t50.0\t"
  )
}

const shown: List<Text> = [
  "HoleID", "From", "To", "Rock", "Au", "Au_sampled_m", "Mid_East", "Mid_RL",
]

const all_rows: List<Text> = [
  "B2|0.000|2.000|BAS|2|2.000|1000.000|299.000",
  "B2|2.000|4.000|BAS|0.01|1.000|1000.000|297.000",
  "A1|0.000|2.000|QV|5.05|2.000|1101.000|300.000",
  "C3|0.000|2.000|BAS||0.000|1200.000|299.000",
]

test "the file and the copy have the holes in the Hole list's order, however the tab is sorted" {
  set_time_limit(120s)
  tab = open_holes()
  tab.click(css("th button", text: "HoleID"))
  tab.click("Export ticked holes")
  file = tab.downloads()[0]

  expect exported_ticked(tab, shown) == all_rows
  expect file.name == "program-intervals.csv"
  expect csv.rows(file.text(), ',') == csv.rows(tab.copied() else "", '\t')
}

test "a hole with no collar has blank positions beside holes on the grid, and that's asked about" {
  set_time_limit(120s)
  tab = open_holes(Pasted {
    ..three_holes,
    collar: three_holes.collar.replace("\nA1,1100,2000,300", ""),
  })

  expect tab.texts(css("tbody td:nth-child(9)")) == ["On the grid", "No collar", "On the grid"]
  tab.click("Export ticked holes")
  expect question(tab) == [
    "Some ticked holes would have no positions",
    "1 hole has no collar or no readings, and would have blank positions: A1.",
  ]

  tab.click("Go on anyway")
  lines = tab.downloads()[0].text().lines()
  expect lines[0].contains(",Mid_East,") and not lines[0].contains("offset")
  expect lines[3] == "A1,0.000,2.000,2.000,QV,0.000,5.05,2.000,100,,,,,,,,,,"

  tab.click("Tick B2")
  tab.click("Tick C3")
  expect exported_ticked(tab, ["HoleID", "Mid_East_offset"]) == ["A1|1.000"]

  tab.click("Tick all holes")
  retype(tab, "Collar", "")
  expect exported_ticked(tab, ["Mid_RL_offset"]) == ["-1.000", "-3.000", "0.000", "-1.000"]
}

test "a program's positions follow the choice of dip" {
  tab = open_holes(Pasted {
    rocks: "HoleID,From,To,Rock\nA,0,2,BAS\nB,0,2,BAS",
    assays: "HoleID,From,To,Au\nA,0,2,1\nB,0,2,2",
    survey: "HoleID,Depth,Azimuth,Dip\nA,0,90,30\nB,0,0,90",
    collar: "HoleID,East,North,RL\nA,100,200,300\nB,110,200,300",
  })

  tab.type("A downward dip", "Is positive")
  tab.click("Export ticked holes")
  expect question(tab).is_empty()
  expect columns_of(tab.downloads()[0].text().replace(",", "\t"), [
    "HoleID", "Base_East", "Base_North", "Base_RL",
  ]) == ["A|101.732|200.000|299.000", "B|110.000|200.000|298.000"]
}

test "only ticked holes are exported together, and one hole's export takes no notice of ticks" {
  set_time_limit(120s)
  tab = open_holes()
  tab.click("Tick B2")
  tab.type("Hole", "C3")
  expect exported_ticked(tab, shown) == all_rows[2..]

  tab.reload()
  retype(tab, "Rock log", three_holes.rocks.replace("B2", "b2"))
  expect exported_ticked(tab, shown) == all_rows[2..]

  tab.click("Tick A1")
  tab.click("Tick C3")
  expect tab.is_disabled("Export ticked holes") and tab.is_disabled("Copy ticked holes")
  tab.click("Export CSV")
  expect tab.downloads()[0].name == "C3-intervals.csv" and exported(tab, shown) == all_rows[3..]
}

test "each thing that was left out of a ticked hole is counted once" {
  set_time_limit(120s)
  tab = open_holes(Pasted { ..three_holes, assays: "{three_holes.assays}\nB2,3,x,5\n,0,1,7" })
  tab.click("Export ticked holes")
  expect question(tab)[1].starts_with("2 things couldn't be read")
  tab.click("Cancel")

  tab.click("Tick B2")
  tab.click("Copy ticked holes")
  expect question(tab)[1].starts_with("1 thing couldn't be read")
  tab.click("Cancel")
  expect tab.downloads().is_empty() and tab.copied() is none
}

test "one question gives both reasons" {
  tab = open_holes(Pasted { ..three_holes, collar: three_holes.collar.replace("1100", "x") })
  tab.click("Export ticked holes")
  expect question(tab) == [
    "Some of what you pasted was left out, and some ticked holes would have no positions",
    "1 thing couldn't be read, so the intervals may be wrong there. See Notes for the lines. "
      + "1 hole has no collar or no readings, and would have blank positions: A1.",
  ]

  tab.click("Go on anyway")
  expect tab.downloads().size == 1 and not tab.is_visible("Go on anyway")
}

test "planned collars change nothing in the file, but a partly blank one is asked about" {
  collar = "{three_holes.collar}\nP9,,,\nB2,,,"
  tab = open_holes(Pasted { ..three_holes, collar })
  expect exported_ticked(tab, shown) == all_rows

  retype(tab, "Collar", "{collar}\nP8,1300,,")
  expect exported_ticked(tab, shown).is_empty() and tab.is_visible("Go on anyway")
}

test "while a table names no holes, only one hole can be exported at a time" {
  tab = open_holes(Pasted { ..three_holes, collar: "East,North,RL\n1000,2000,300" })
  expect tab.is_disabled("Export ticked holes") and tab.is_disabled("Copy ticked holes")

  tab.type("Hole", "C3")
  expect exported(tab, ["HoleID", "Mid_East", "Mid_RL"]) == ["C3|1000.000|299.000"]
}

test "holes that were only surveyed can't be exported" {
  tab = open_holes(Pasted { survey: three_holes.survey })

  expect tab.is_disabled("Export ticked holes") and tab.is_disabled("Copy ticked holes")
}

test "the file has the holes that were asked about, whatever another browser tab does meanwhile" {
  tab = open_holes(Pasted { ..three_holes, assays: "{three_holes.assays}\n,0,1,7" })
  tab.click("Copy ticked holes")
  other = open_tab("/")
  other.click(role(:tab, "Holes"))
  other.click("Tick A1")
  retype(other, "Assays", "From,To,Au\n0,1,99")
  tab.click("Go on anyway")

  expect columns_of(tab.copied() else "", shown) == all_rows
}

test "a hole that has a collar, and no row that can be read, isn't dropped without a question" {
  set_time_limit(120s)
  var texts = Pasted {
    rocks: "HoleID,From,To,Rock\nA,0,2,BAS\nB,0,2,BAS",
    assays: "HoleID,From,To,Au\nA,0,2,1\nB,0,2,2",
    collar: "HoleID,East,North,RL\nC,1,2,3",
  }

  (kind, row) = each((Kind.assays, "C,0m,2m,30"), (Kind.rocks, "C,0,2,"))
  texts.text_of(kind).add("\n{row}")
  tab = open_holes(texts)
  expect tab.texts(css("tbody td:nth-child(7)")) == ["1", "1"]

  tab.click("Export ticked holes")
  expect question(tab)[1].starts_with("1 thing couldn't be read") and tab.downloads().is_empty()
  tab.click("Cancel")
  for name in ["A", "B"] {
    tab.type("Hole", name)
    expect lines_left_out(tab) == ["{kind.label}, line 4"]
  }
}

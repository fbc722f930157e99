import test_tabs { BrowserTab, css, open_tab, role }
import ../helpers { open_holes, retype, three_holes }
import ../tables/drilling { Kind }
import ../tables/pasted { Pasted }

with test_tabs

fn shown_totals(tab: BrowserTab) -> Text {
  tab.click(role(:tab, "Holes"))
  (tab.texts(css(".all span")) + tab.texts(css(".totals dd"))).join(" | ")
}

const all_three = "3 of 3 holes ticked | 8.000 m | 4 | 62.5% | 14.110 | 2.822"
const without_b2 = "2 of 3 holes ticked | 4.000 m | 2 | 50.0% | 10.100 | 5.050"

test "holes start ticked, and the totals are those of the ticked ones" {
  set_time_limit(120s)
  tab = open_holes()
  expect shown_totals(tab) == all_three and tab.is_checked("Tick all holes")

  tab.click("Tick B2")
  expect shown_totals(tab) == without_b2 and not tab.is_checked("Tick all holes")

  tab.click("Tick all holes")
  expect shown_totals(tab) == all_three and tab.is_checked("Tick B2")

  tab.click("Tick all holes")
  expect shown_totals(tab) == "0 of 3 holes ticked | 0.000 m | 0 | – | 0.000 | No grade"
  expect not tab.is_checked("Tick A1")
}

test "ticks and the chosen hole outlast a reload, a reset and another spelling" {
  set_time_limit(120s)
  tab = open_holes()
  tab.click("Tick B2")
  tab.type("Hole", "C3")
  tab.type("Retests", "Use the first")
  tab.click("Reset the stages")
  tab.reload()
  expect shown_totals(tab) == without_b2 and tab.value("Hole") == "C3"

  retype(tab, "Rock log", three_holes.rocks.replace("B2", "b2"))
  expect shown_totals(tab) == without_b2 and not tab.is_checked("Tick b2")

  retype(tab, "Rock log", "{three_holes.rocks}\nD4,0,1,BAS")
  expect shown_totals(tab) == "3 of 4 holes ticked | 5.000 m | 3 | 40.0% | 10.100 | 5.050"
}

test "two browser tabs share their ticks, but each stays on its own hole" {
  set_time_limit(120s)
  tab = open_holes()
  other = open_tab("/")
  other.click(role(:tab, "Holes"))
  tab.click("Tick B2")
  other.click("Tick C3")
  other.type("Hole", "A1")

  expect shown_totals(tab) == "1 of 3 holes ticked | 2.000 m | 1 | 100% | 10.100 | 5.050"
  expect tab.value("Hole") == "B2"
}

test "holes can be ticked and chosen even if the browser can't save" {
  tab = open_holes()
  tab.set_storage_full(true)
  for name in ["B2", "C3", "A1", "A1"] { tab.click("Tick {name}") }
  tab.type("Hole", "C3")

  expect shown_totals(tab).starts_with("1 of 3 holes ticked | 2.000 m | 1 | 100%")
  expect tab.value("Hole") == "C3"
}

test "there are no totals while any table names no holes, and a message says which" {
  set_time_limit(120s)
  tab = open_holes()
  for kind in Kind.all {
    retype(tab, kind.label, three_holes.text_of(kind).replace("HoleID", "Name"))
    expect shown_totals(tab).ends_with("holes ticked") and tab.count(css(".totals")) == 0
    expect tab.is_visible("Tick A1")
    expect tab.texts(css(".summary .alert")) == [
      "The {kind.label} table names no holes, so its rows would count in every hole. It needs a HoleID column.",
    ]

    retype(tab, kind.label, three_holes.text_of(kind))
  }

  expect shown_totals(tab) == all_three and tab.count(css(".summary .alert")) == 0
}

// Forty deep holes of iron ore, with long names and wide figures.
fn wide_program() -> Pasted {
  names = List.filled_by(40, i => "KGDD2026_{i.zero_pad(4)}_W1")
  Pasted {
    rocks: "Hole,From,To,Rock\n{names.map(name => "{name},0,1234.5,BIF").join("\n")}",
    assays: "Hole,From,To,Fe2O3_ppm\n{names.map(name => "{name},0,1000,654321").join("\n")}",
  }
}

fn is_in_sight(tab: BrowserTab, height: F64) -> Bool {
  box = tab.bounding_box(css(".totals"))
  box.y >= 0.0 and box.y + box.height <= height
}

test "the tab fits a window 1440 px wide however it's sorted, and its totals stay in sight" {
  set_time_limit(120s)
  tab = open_holes(wide_program())
  tab.resize(1440, 900)

  // The last heading's button reaches into the table's margin, so that cell is left out.
  parts = css("html, .holes, .totals dd, td, th:not(:last-child), th button, th button *")
  for heading in tab.texts(css("th")) {
    tab.click(css("th button", text: heading))
    expect not tab.overflows_horizontally(parts)
  }

  tab.scroll_by(css(".holes"), 0, 5000)
  expect tab.is_visible("Tick KGDD2026_0039_W1") and is_in_sight(tab, 900.0)
}

test "on a phone the holes can be ticked and exported, and the totals stay in sight" {
  set_time_limit(120s)
  tab = open_holes(wide_program())
  tab.resize(390, 800)
  expect not tab.overflows_horizontally(css("html, .holes, .totals dd"))

  tab.click("Tick KGDD2026_0001_W1")
  tab.scroll_by(css("html"), 0, 400)
  expect tab.bounding_box(css(".top-bar")).y < 0.0 and is_in_sight(tab, 800.0)

  tab.click("Export ticked holes")
  expect tab.downloads()[0].text().lines().size == 1 + 39 * 617
}

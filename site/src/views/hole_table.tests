import test_tabs { BrowserTab, css, open_tab, role }
import ../helpers { open_holes, retype, three_holes }
import ../tables/pasted { Pasted }

with test_tabs

fn rows(tab: BrowserTab) -> List<Text> {
  cells = tab.texts(css("tbody td")).filter(cell => not cell.is_empty())
  cells.chunks(9).list().map(row => row.join(" | "))
}

fn names(tab: BrowserTab) -> Text { tab.texts(css("tbody td:first-child button")).join(" ") }

test "each hole has its figures, and its name and its counts open it" {
  tab = open_holes()
  expect rows(tab) == [
    "B2 | 4.000 | 2 | 75.0% | 4.010 | 1.337 | 0 | 0 | On the grid",
    "A1 | 2.000 | 1 | 100% | 10.100 | 5.050 | 0 | 0 | On the grid",
    "C3 | 2.000 | 1 | 0% | 0.000 | no grade | 0 | 1 | On the grid",
  ]

  tab.click("1 to check in C3")
  expect tab.value("Hole") == "C3"
  expect tab.texts(css("td.wrap")) == ["This hole has no rows of assays."]

  tab.click(role(:tab, "Holes"))
  tab.click(role(:button, "A1"))
  expect tab.value("Hole") == "A1" and tab.texts(css(".even .block")) == ["5.050"]
}

test "there's only a Holes tab while there are two holes or more" {
  set_time_limit(120s)
  tab = open_tab("/")
  expect not tab.is_visible(role(:tab, "Holes"))

  other = open_holes()
  expect tab.is_visible(role(:tab, "Holes"))
  retype(tab, "Assays", "")
  tab.type("Rock log", "HoleID,From,To,Rock\nB2,0,4,BAS")
  expect other.texts(css("[role=tab][aria-selected=true]")) == ["Strips"]
}

test "the figures are for the element that's showing, and the notes to check are for them all" {
  tab = open_holes(Pasted { assays: "Hole,From,To,Au,Cu\nA,0,2,1,>30\nB,0,1,2,\nB,1,2,2,5" })
  expect rows(tab)[0] == "A | 2.000 | 1 | 100% | 2.000 | 1.000 | 0 | 3 | No readings"

  tab.type("Element", "Cu")
  expect tab.texts(css("th")).has("Cu × metres")
  expect rows(tab)[1] == "B | 2.000 | 1 | 50.0% | 5.000 | 5.000 | 0 | 2 | No readings"
}

test "a hole counts its own bad rows, and those that could be anyone's" {
  tab = open_holes(Pasted { ..three_holes, assays: "{three_holes.assays}\nB2,3,x,5\n,0,1,7" })
  expect tab.texts(css("tbody .badge.danger")) == ["2", "1", "1"]

  tab.click("2 left out in B2")
  expect tab.count(css("tbody .badge.danger")) == 2
}

test "holes that were only surveyed are listed with no figures" {
  tab = open_holes(Pasted { survey: three_holes.survey })

  expect rows(tab)[0] == "A1 | 0.000 | 0 | – | 0.000 | no grade | 0 | 0 | No collar"
}

test "the columns sort by value, and the order outlasts a look at a hole" {
  tab = open_holes()
  tab.click(css("th button", text: "HoleID"))
  expect names(tab) == "A1 B2 C3"

  // As text, 10.100 would come before 4.010.
  tab.click(css("th button", text: "Au × metres"))
  expect names(tab) == "C3 B2 A1"

  tab.click(role(:button, "A1"))
  tab.click(role(:tab, "Holes"))
  expect names(tab) == "C3 B2 A1"
}

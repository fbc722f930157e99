import test_tabs { BrowserTab, css, open_tab, role, wait }
import ../helpers { column, exported, open_holes, open_small_hole, open_tables, three_holes }

with test_tabs

test "each table says what it read, and which lines it couldn't" {
  tab = open_tables("From,To,Rock,Logger\n0,2,BAS\n2,1,QV", "From,To,Au\n0,1,1..5")

  expect tab.texts(css(".count")) == ["1 row", "1 row", "0 rows", "0 rows"]
  expect tab.texts(css(".columns-read"))
    == ["Reading From, To, Rock. Ignoring Logger.", "Reading From, To, Au."]
  expect tab.texts(css(".problems li")) == [
    "Line 3: To isn't deeper than From, so the row is left out.",
    "Line 2: Au is “1..5”, which isn't a grade, so it counts as unsampled.",
  ]
}

test "the tables outlast a reload, and clearing them can be undone" {
  tab = open_small_hole()
  tab.reload()
  tab.click(role(:tab, "Tables"))
  tab.click("Clear all")
  expect tab.value("Rock log") == ""

  tab.click("Undo")
  expect tab.value("Rock log") == helpers.rocks and tab.value("Collar") == helpers.collar
}

test "Undo is withdrawn once it would lose newer work, here or in another tab" {
  tab = open_small_hole()
  tab.click("Load the example")
  expect tab.is_visible("Undo")
  tab.type("Collar", "East")
  expect not tab.is_visible("Undo")

  tab.click("Clear all")
  other = open_tab("/")
  other.click(role(:tab, "Tables"))
  other.type("Collar", "North")
  expect not tab.is_visible("Undo") and tab.value("Collar") == "North"
}

test "a dropped file replaces its table, unless it isn't text" {
  tab = open_small_hole()
  tab.add_file("log.csv", "text/csv", "From,To,Rock\n0,6,SHR".bytes)
  tab.add_file("log.xlsx", "application/zip", [0x50, 0x4b, 0xff, 0xfe])
  tab.drop_files("Rock log", ["log.csv"])
  tab.drop_files("Rock log", ["log.xlsx"])

  expect tab.is_visible("log.xlsx isn't UTF-8 text. Copy its cells, and paste them here.")
  expect column(tab, 4) == "SHR | SHR | SHR"
}

test "the page still works if the browser can't save" {
  tab = open_small_hole()
  tab.set_storage_full(true)
  tab.type("Rock log", "From,To,Rock\n0,6,A VERY LONG NAME FOR A ROCK THAT TAKES MORE ROOM")
  tab.type("Assays", "From,To,Au\n0,6,3")

  expect column(tab, 3) == "2.000 | 2.000 | 2.000"
  expect column(tab, 5) == "3.000 | 3.000 | 3.000"
}

test "the Tab key types a tab, so a table can be written by hand" {
  tab = open_tables("From\tTo\tRock\n0", "")
  tab.focus("Rock log")
  for key in ["ctrl+end", "tab", "2", "tab", "q"] { tab.press(key) }

  expect column(tab, 2) == "2.000" and column(tab, 4) == "q"
}

test "a note's link goes to its line in a file from Excel, whose lines end in CR LF" {
  tab = open_small_hole()
  rows = List.filled_by(40, i => "{i},{i + 1},{if i == 25 { "oops" } else { "1" }}")
  tab.add_file("lab.csv", "text/csv", "From,To,Au\r\n{rows.join("\r\n")}".bytes)
  tab.drop_files("Assays", ["lab.csv"])
  tab.click(role(:tab, "Notes 1 left out"))
  tab.click("Assays, line 27")
  tab.press("z")

  expect tab.value("Assays").lines().filter(line => line.has('z')) == ["z25,26,oops"]
}

test "however a file's lines end, its problems, links and field agree on each line" {
  set_time_limit(120s)
  lines: List<Text> = [
    "From,To,Au,Note", "0,1,1,\"two", "lines\"", "", "1,2,oops", "2,3,1,\"", "3,4,1,\"",
  ]
  ending = each("\n", "\r\n", "\r", "\r\r\n")
  tab = open_small_hole()
  tab.add_file("lab.csv", "text/csv", lines.join(ending).bytes)
  tab.drop_files("Assays", ["lab.csv"])
  expect tab.texts(css(".problems b")) == ["Line 5:", "Line 6:"]

  tab.click(role(:tab, "Notes 2 left out"))
  tab.click("Assays, line 5")
  tab.press("z")
  expect tab.value("Assays") == lines.join("\n").replace("1,2,oops", "z1,2,oops")
}

test "two files dropped on one table are turned down, since it can only hold one" {
  tab = open_small_hole()
  tab.add_file("first.csv", "text/csv", "From,To,Au\n0,2,1".bytes)
  tab.add_file("second.csv", "text/csv", "From,To,Au\n2,4,2".bytes)
  tab.drop_files("Assays", ["first.csv", "second.csv"])

  expect tab.value("Assays") == helpers.assays
  expect tab.is_visible("Drop one file at a time. To join two, paste one under the other.")
}

test "your tables can be brought back after loading the example and clearing it" {
  tab = open_small_hole()
  tab.click("Load the example")
  tab.click("Paste your own")
  tab.click("Undo")
  tab.click("Undo")

  expect tab.value("Assays") == helpers.assays and not tab.is_visible("Undo")
}

type Replacement = clear | example | file

fn replace_and_undo(tab: BrowserTab, steps: [Replacement]) {
  var before = List<Text>()
  for step in steps {
    button = if step == :clear { "Clear all" } else { "Load the example" }
    if step != :file and tab.is_disabled(button) { continue }
    before.push(tab.value("Assays"))
    if step == :file { tab.drop_files("Assays", ["lab.csv"]) } else { tab.click(button) }
  }

  for text in reverse before {
    tab.click("Undo")
    expect tab.value("Assays") == text
  }
}

test "whatever replaces the tables, Undo goes back a step at a time to what was typed" {
  set_time_limit(120s)
  tab = open_small_hole()
  tab.add_file("lab.csv", "text/csv", "From,To,Au\n0,2,1".bytes)
  for first in Replacement.all {
    for second in Replacement.all {
      replace_and_undo(tab, [first, second, :file])
      expect tab.value("Rock log") == helpers.rocks and not tab.is_visible("Undo")
    }
  }
}

test "an Undo that has lapsed doesn't come back after a later one" {
  tab = open_small_hole()
  tab.click("Load the example")
  wait(11s)
  tab.click("Clear all")
  tab.click("Undo")

  expect tab.is_disabled("Load the example") and not tab.is_visible("Undo")
}

test "a planned hole's collar is counted, erases nothing, and isn't left out unless partly blank" {
  tab = open_holes()
  helpers.retype(tab, "Collar", "{three_holes.collar}\nP9,,,\nB2,,,")

  expect tab.texts(css(".collar .columns-read"))
    == ["Reading HoleID, East, North, RL. 2 rows have no position."]
  expect tab.texts(css(".top-bar option")) == ["B2", "A1", "C3"]
  expect tab.texts(css(".problems li")).is_empty()
  expect exported(tab, ["Mid_East", "Mid_RL"]) == ["1000.000|299.000", "1000.000|297.000"]

  tab.type("Collar", "{three_holes.collar}\nP9,,,\nB2,,,\nP8,1300,,")
  expect tab.texts(css(".problems li")) == ["Line 7: North is blank, so the row is left out."]
  tab.click("Export CSV")
  expect tab.is_visible("Go on anyway")
}

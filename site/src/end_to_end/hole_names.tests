// Which hole a row belongs to: the column that names it, the name's case, and slips in it.
import test_tabs { css }
import ../helpers {
  column, exported, exported_ticked, notes_to_check, open_holes, open_tables, retype,
}

with test_tabs

test "Site_ID only names the hole in a table that has no other column for it" {
  set_time_limit(120s)
  tab = open_holes()
  retype(tab, "Rock log", "Site_ID,Drillhole_ID,From,To,Rock\nKAL,A,0,2,BAS\nKAL,B,0,2,BAS")
  retype(tab, "Assays", "DDH,Site_ID,From,To,Au\nA,KAL,0,2,50\nB,KAL,0,2,1")
  expect tab.texts(css(".top-bar option")) == ["A", "B"]
  expect exported_ticked(tab, ["HoleID", "Au"]) == ["A|50", "B|1"]

  retype(tab, "Rock log", "Site_ID,From,To,Rock\nA,0,2,BAS\nB,0,2,BAS")
  retype(tab, "Assays", "Site_ID,From,To,Au\nA,0,2,50\nB,0,2,1")
  expect exported_ticked(tab, ["HoleID", "Au"]) == ["A|50", "B|1"]
}

test "a rock log whose column of holes isn't known is pointed out" {
  rows = "From,To,Rock\nDD1,0,2,BAS\nDD2,0,2,QV"
  tab = open_tables("Name,{rows}", "From,To,Au\n0,2,1", helpers.survey, helpers.collar)
  expect notes_to_check(tab) == [
    "2 rows begin at 0 m, so this table may hold several holes. A column headed HoleID would tell them apart.",
  ]

  retype(tab, "Rock log", "HoleID,{rows}")
  expect not notes_to_check(tab).any(note => note.contains("several holes"))
}

test "a hole and a rock are shown and exported as they're first written" {
  tab = open_tables(
    "Hole,From,To,Rock\nKd7a,0,1,Mb\nKd7a,1,2,MB",
    "Hole,From,To,Au\nKD7A,0,1,10\nKD7A,1,2,1",
  )

  expect exported(tab, ["HoleID", "From", "To", "Rock", "Au"]) == ["Kd7a|0.000|2.000|Mb|5.5"]
  expect tab.texts(css(".hole-name")) == ["Kd7a"] and tab.texts(css(".roles span")) == ["Mb"]
  expect column(tab, 4) == "Mb"
  expect notes_to_check(tab) == [
    "This hole's rock log has Mb and MB, which count as one rock.",
    "This hole has no direction readings, so its intervals have no positions.",
  ]

  tab.click("Export CSV")
  expect tab.downloads()[0].name == "Kd7a-intervals.csv"
}

test "the chosen hole stays chosen when the rock log brings another spelling of it" {
  tab = open_tables("", "Hole,From,To,Au\nA,0,1,9\nKD7A,0,1,4")
  tab.type("Hole", "KD7A")
  tab.type("Rock log", "Hole,From,To,Rock\nA,0,1,QV\nKd7a,0,1,BAS")

  expect exported(tab, ["HoleID", "Rock", "Au"]) == ["Kd7a|BAS|4"]
}

test "a slip in a hole's name is pointed out on every hole, and no row is changed" {
  set_time_limit(120s)
  tab = open_tables(
    "Hole,From,To,Rock\nDD1,0,4,BAS\nDD-002,0,4,BAS",
    "Hole,From,To,Au\nDD1,0,1,1\nDD01,1,2,50\nDD1,2,4,1\nDD002,0,4,3",
  )
  expect exported(tab, ["Au", "Au_sampled_pct"]) == ["1|50.0", "1|100"]

  for name in ["DD1", "DD-002", "DD01", "DD002"] {
    tab.type("Hole", name)
    notes = notes_to_check(tab)

    expect notes.filter(note => note.contains("in the rock log"))
      == ["2 holes of the assays aren't in the rock log: DD01, DD002. Is a name mistyped?"]
    expect notes.has("This hole has no rows of assays.") == (name == "DD-002")
    expect tab.is_visible("Assays, line 3")
  }
}

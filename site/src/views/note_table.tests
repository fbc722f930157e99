import test_tabs { css, role }
import ../helpers {
  exported, exported_anyway, lines_left_out, notes_to_check, open_small_hole, open_tables, retype,
}

with test_tabs

test "the notes say what was done to each row that was changed" {
  tab = open_small_hole()
  tab.click(role(:tab, "Notes"))

  expect tab.texts(css("td.wrap")) == [
    "Au at 1–3.5 m runs across 0.5 m of lost core, which gets no grade.",
    "BAS at 0–7 m gives up 1.5 m to CL and QV.",
    "Au at 3.5–5 m was 8, then 12. It counts as 12.",
    "Au at 3.5–5 m gives up 0.5 m to a sample that overlaps it.",
  ]

  tab.click("Assays, line 5")
  expect tab.is_focused("Assays")
}

test "Notes lists what was left out, then what to check, and then what was settled, by depth" {
  tab = open_tables(
    "From,To,Rock\n0,3,BAS\n1,2,QV\n3.5,4,CL\n4,6,BAS",
    "From,To,Au\n0,2,<0.02\n0,2,3\n1,2,0\n3,5,>10\n5,6,oops",
    "Depth,Azimuth,Dip\n0,90,-60",
  )
  tab.click(role(:tab, "Notes 1 left out"))

  expect tab.texts(css("tbody td:nth-child(-n+3)")).chunks(3).list().map(row => row.join(" | "))
    == [
      "Left out | Assays, line 6 | Au is “oops”, which isn't a grade, so it counts as unsampled.",
      "Check | Rock log | No rock is logged at 3–3.5 m.",
      "Check | Assays, line 4 | Au is exactly 0 in 1 row. If that means it wasn't sampled, say so in stage 2.",
      "Check | Assays, line 5 | Au at 3–3.5 m is over range. It counts as 10, which is too low.",
      "Check | Assays, line 5 | Au at 4–5 m is over range. It counts as 10, which is too low.",
      "Check | Collar | This hole has no collar, so positions are measured from its top.",
      "Settled | Assays, line 3 | Au at 0–2 m was below detection, then 3. It counts as 3.",
      "Settled | Assays, line 2 | Au at 0–2 m gives up 1 m to a sample that overlaps it.",
      "Settled | Rock log, line 2 | BAS at 0–3 m gives up 1 m to QV.",
      "Settled | Assays, line 5 | Au at 3–5 m runs across 0.5 m of lost core, which gets no grade.",
    ]
}

test "a bad row is counted on the tab, and exporting without it has to be confirmed" {
  tab = open_tables("Hole,From,To,Rock\nA,0,2,QV\nA,2,x,BAS\nB,0,1,QV", "")
  expect tab.is_visible("1 left out")

  tab.click("Export CSV")
  tab.click("Cancel")
  expect tab.downloads().is_empty()
  tab.click("Export CSV")
  tab.click("Go on anyway")
  expect tab.downloads().size == 1

  // The other hole only lacks its assays and its direction readings.
  tab.type("Hole", "B")
  expect tab.is_visible("2 to check")
  tab.click("Export CSV")
  expect tab.downloads().size == 2
}

test "a bad row isn't taken for another hole's because its cells have slipped" {
  tab = open_tables("From,To,Rock,Note,Hole\n0,2,BAS,fine,A\n2,3,QV,white, bucky,A", "")

  expect tab.is_visible("1 left out")
  tab.click("Export CSV")
  expect tab.is_visible("Go on anyway") and tab.downloads().is_empty()
}

test "copying without a bad result has to be confirmed too, and its core has no grade" {
  tab = open_tables("", "From,To,Au\n0,1,ND\n1,2,4")

  tab.click("Copy")
  tab.click("Cancel")
  expect tab.copied() is none
  tab.click("Copy")
  tab.click("Go on anyway")
  expect (tab.copied() else "").contains(
    "\t0.000\t2.000\t2.000\tNot logged\t0.000\t4\t1.000\t50.0\t"
  )
}

test "samples within what's taken as lost core are pointed out, until it's called a rock" {
  tab = open_tables("From,To,Rock\n0,4,CL", "From,To,Au\n1,2,5", helpers.survey, helpers.collar)
  tab.click("Notes 1 to check")
  expect tab.texts(css("td.wrap"))[0]
    == "CL at 0–4 m is taken as lost core, so its samples don't count. If it's a rock, say so in stage 1."

  tab.type("Role of CL", "Protect")
  expect tab.is_visible("Every row was used just as it was pasted.")
}

test "a slip in a hole's name is pointed out on every hole, and no row is changed" {
  set_time_limit(120s)
  tab = open_tables(
    "Hole,From,To,Rock\nDD1,0,4,BAS\nDD-002,0,4,BAS",
    "Hole,From,To,Au\nDD1,0,1,1\nDD01,1,2,50\nDD1,2,4,1\nDD002,0,4,3",
  )
  expect exported(tab, ["Au", "Au_sampled_pct"]) == ["1|50.0", "1|100"]

  for name in ["DD1", "DD-002", "DD01", "DD002"] {
    tab.type("Hole", name)
    notes = notes_to_check(tab)

    expect notes.filter(note => note.contains("in the rock log"))
      == ["2 holes of the assays aren't in the rock log: DD01, DD002. Is a name mistyped?"]
    expect notes.has("This hole has no rows of assays.") == (name == "DD-002")
    expect tab.is_visible("Assays, line 3")
  }
}

test "a rock log whose column of holes isn't known is pointed out" {
  rows = "From,To,Rock\nDD1,0,2,BAS\nDD2,0,2,QV"
  tab = open_tables("Name,{rows}", "From,To,Au\n0,2,1", helpers.survey, helpers.collar)
  expect notes_to_check(tab) == [
    "2 rows begin at 0 m, so this table may hold several holes. A column headed HoleID would tell them apart.",
  ]

  retype(tab, "Rock log", "HoleID,{rows}")
  expect not notes_to_check(tab).any(note => note.contains("several holes"))
}

const basalt = "From,To,Rock\n0,4,BAS"

test "a row with two ditto marks is left out, so its copper isn't exported as gold" {
  set_time_limit(120s)
  top = "From,To,Type,Lab,Au,Cu\n0,2,HQ,ALS,1,500"
  tab = open_tables(basalt, "")
  for separator in [",", "\t"] {
    retype(tab, "Assays", "{top}\n2,4,\",\",2,600".replace(",", separator))

    expect lines_left_out(tab) == ["Assays, line 3"]
    expect exported_anyway(tab, ["To", "Au", "Cu"]) == ["2.000|1|500", "4.000||"]
  }

  retype(tab, "Assays", "{top}\n2,4,\"HQ, half\",ALS,2,\"1,600\"")
  expect exported(tab, ["To", "Au", "Cu"]) == ["2.000|1|500", "4.000|2|1600"]
}

test "a second batch under headings that the page doesn't know isn't read by the first one's" {
  tab = open_tables(basalt, "From,To,Au,Cu\n0,2,1,500\nSAMP_FR,SAMP_TO,Cu,Au\n2,4,600,2")

  expect lines_left_out(tab) == ["Assays, line 3", "Assays, line 4"]
  expect exported_anyway(tab, ["To", "Au", "Cu"]) == ["2.000|1|500", "4.000||"]
}

test "a row of units or of blanks costs only itself, and the same headings again cost nothing" {
  tab = open_tables(basalt, "From,To,Au\nm,m,ppm\n0,2,1\n,,<0.01\nNULL,NULL,5\nFrom,To,Au\n2,4,2")

  // The last is for "ppm", which isn't a grade.
  expect lines_left_out(tab) == [2, 4, 5, 2].map(line => "Assays, line {line}")
  expect exported_anyway(tab, ["From", "To", "Au"]) == ["0.000|2.000|1", "2.000|4.000|2"]
}

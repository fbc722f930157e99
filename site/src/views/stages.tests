import test_tabs { BrowserTab, css, open_tab, role }
import ../helpers {
  column, exported, notes_to_check, open_holes, open_small_hole, open_tables, retype,
}
import ../tables/pasted { Pasted }

with test_tabs

fn enter(tab: BrowserTab, field: Str, text: Str) {
  tab.type(field, text)
  tab.press("enter")
}

test "each stage says what it did, and the totals agree" {
  tab = open_small_hole()

  expect tab.texts(css(".outcome")) == [
    "1 row trimmed, 3 boundaries protected",
    "1 below detection, 0 with no result",
    "1 sample retested, 1 trimmed",
    "5 intervals of 1 to 2 m, 3 samples split",
    "Ends 4.0 m down and 6.9 m across",
  ]

  tab.click(role(:tab, "Strips"))

  // That's 1 m of 0.1, 2 m of 2, 1 m of 12 and 1.5 m of 1.
  expect tab.texts(css(".ledger dd")) == [
    "8.000 m", "Recut: 8.000 m",
    "17.600", "Recut and rounded: 17.600",
    "68.8%", "2 m unsampled, 0.5 m lost",
    "3.200", "Over 5.5 m of samples",
  ]
}

test "a rock's role decides where the hole is cut" {
  tab = open_small_hole()
  tab.type("Role of QV", "Blend")
  expect column(tab, 4) == "BAS | BAS | QV | BAS | DOL"

  tab.type("Role of BAS", "Blend")
  expect column(tab, 2) == "1.750 | 3.500 | 5.250 | 7.000 | 8.000"
  expect column(tab, 4) == "BAS | BAS | BAS + QV | BAS | DOL"

  // CL is a clay here, so the sample across it counts in full.
  tab.type("Role of CL", "Protect")
  expect column(tab, 2) == "2.500 | 3.000 | 5.000 | 7.000 | 8.000"
  expect column(tab, 6) == "100% | 100% | 100% | 50.0% | 0%"

  tab.type("Rock overlaps", "Earlier row wins")
  expect column(tab, 4) == "BAS | BAS | BAS | BAS | DOL"
}

test "the choices about assays change the grades, and are kept until they're reset" {
  tab = open_small_hole()
  tab.type("Below detection", "The limit")
  tab.type("Retests", "Use the average")
  expect column(tab, 5) == "1.100 | 4.667 | 5.500 | 1.000 | no grade"

  tab.type("Sample overlaps", "Earlier row wins")
  tab.reload()
  expect column(tab, 5) == "1.100 | 4.667 | 10.000 | 1.000 | no grade"

  tab.click("Reset the stages")
  expect column(tab, 5) == "1.050 | 5.333 | 6.500 | 1.000 | no grade"
}

test "resetting the stages can be undone, until another choice is made here or in another tab" {
  tab = open_small_hole()
  tab.type("Role of QV", "Blend")
  enter(tab, "Length in metres", "3")
  tab.click("Reset the stages")
  tab.click("Undo")
  expect tab.value("Role of QV") == "blended" and tab.value("Length in metres") == "3"

  tab.click("Reset the stages")
  tab.type("Role of BAS", "Blend")
  expect not tab.is_visible("Undo")

  tab.click("Reset the stages")
  tab.type("Retests", "Use the first")
  expect not tab.is_visible("Undo")

  tab.click("Reset the stages")
  open_tab("/").type("Retests", "Use the first")
  expect not tab.is_visible("Undo")
}

test "a length is used once it's entered, and a bad one is turned down" {
  tab = open_small_hole()
  enter(tab, "Length in metres", "3")
  expect column(tab, 3) == "4.000 | 1.000 | 2.000 | 1.000"
  tab.type("Leftover", "Keep it as it is")
  expect column(tab, 3) == "3.000 | 1.000 | 1.000 | 2.000 | 1.000"

  enter(tab, "Length in metres", "0")
  expect tab.texts(role(:alert)).has("“0” wasn't used. Give a length from 0.1 to 1000 m.")
  expect tab.value("Length in metres") == "3"
}

test "zeros, negatives and BDL each get a choice when there are any" {
  tab = open_tables("", "From,To,Au,Ag\n0,2,0,BDL\n2,4,-0.5,3")
  expect column(tab, 5) == "0 | 0.250"
  tab.type("Zeros are", "Not sampled")
  tab.type("Negatives are", "Not sampled")
  expect column(tab, 5) == "no grade | no grade"

  tab.type("Element", "Ag")
  expect column(tab, 5) == "no grade | 3.000"
  enter(tab, "Limit for Ag", "0.2")
  expect column(tab, 5) == "0.100 | 3.000"
  enter(tab, "Limit for Ag", "")
  expect column(tab, 5) == "no grade | 3.000"
}

test "BDL goes by its own hole's limits, and a limit that's given is for every hole" {
  tab = open_tables(
    "",
    """
      Hole,From,To,Au
      A,0,2,BDL
      B,0,2,<0.01
      B,2,4,BDL
      C,0,2,<0.5
      C,2,4,BDL
      """,
  )
  expect column(tab, 5) == "no grade"
  tab.type("Hole", "B")
  expect column(tab, 5) == "0.005 | 0.005"
  tab.type("Hole", "C")
  expect column(tab, 5) == "0.250 | 0.250"

  enter(tab, "Limit for Au", "0.2")
  expect column(tab, 5) == "0.250 | 0.100"
  tab.type("Hole", "A")
  expect column(tab, 5) == "0.100"
}

test "dips can be positive downward" {
  tab = open_small_hole()
  tab.type("A downward dip", "Is positive")

  expect column(tab, 9) == "300.50 | 301.50 | 302.25 | 303.00 | 303.75"
  expect tab.is_visible("Ends 4.0 m up and 6.9 m across")
}

// The tests of one sample, and its grade and mark under the latest, the first and the average.
table Retested | results: Str  | exports: Str             | has_note: Bool {
  raised       | "0.8 >100"    | "100|Au 0.8| 50.4|Au"    | true
  lowered      | ">10 <0.01"   | "0.005| 10|Au 5.0025|Au" | true
  between      | ">10 >100 40" | "40| 100|Au 70|Au"       | true
  answered     | ">10 25"      | "25| 25| 25|"            | false
  equaled      | "10 >10"      | "10| 10| 10|"            | false
  outranked    | ">100 >10"    | "100|Au 100|Au 100|Au"   | false
}

test "an over-range retest counts unless another test reaches its limit, and a lower one is noted" {
  set_time_limit(120s)
  tab = open_tables("From,To,Rock\n0,1,QV", "")
  for sample in Retested.all {
    rows = sample.results.words().list().map(result => "0,1,{result}")
    retype(tab, "Assays", "From,To,Au\n{rows.join("\n")}")
    for i, choice in ["Use the latest", "Use the first", "Use the average"] {
      tab.type("Retests", choice)

      expect exported(tab, ["Au", "Over_range"]) == [sample.exports.words().list()[i]]
      expect notes_to_check(tab).any(note => note.contains("lower result")) == sample.has_note
    }
  }
}

test "-9 is not sampled, and isn't the limit that BDL takes" {
  others = "1,2,BDL\n2,3,-9.00\n3,4,12"
  tab = open_tables("From,To,Rock\n0,4,BAS", "From,To,Au\n0,1,-9\n{others}")
  expect exported(tab, ["Au", "Au_sampled_pct"]) == ["|0", "12|50.0"]

  tab.type("Assays", "From,To,Au\n0,1,<9\n{others}")
  expect exported(tab, ["Au", "Au_sampled_pct"]) == ["4.5|100", "12|50.0"]
}

const resplit = "From,To,Au\n0,1,0.1\n0,4,2\n1,2,7\n2,3,0.5\n3,4,0.4"

test "resplits beat the sample that they came from, at first and after a reset" {
  tab = open_tables("From,To,Rock\n0,4,BAS", resplit)
  expect column(tab, 5) == "3.550 | 0.450"

  tab.type("Sample overlaps", "Later row wins")
  tab.reload()
  expect column(tab, 5) == "4.500 | 0.450"

  tab.click("Reset the stages")
  expect column(tab, 5) == "3.550 | 0.450" and not tab.is_visible(role(:button, "Reset the stages"))
}

test "a browser that kept Later row wins, when the stages started there, still has it" {
  tab = open_tables("From,To,Rock\n0,4,BAS", resplit)
  tab.store(:local, "drill-logs.settings", helpers.kept_choices)
  tab.reload()

  expect column(tab, 5) == "4.500 | 0.450"
}

test "a role is for its rock in any case, as is one that a browser kept in capitals" {
  tab = open_tables("From,To,Rock\n0,1,Mb\n1,2,sh\n2,3,Cl", "")
  tab.store(:local, "drill-logs.settings", helpers.kept_choices)
  tab.reload()
  expect tab.value("Role of Mb") == "blended" and tab.value("Role of Cl") == "lost"

  tab.type("Role of sh", "Blend")
  retype(tab, "Rock log", "From,To,Rock\n0,1,mb\n1,2,SH")
  expect column(tab, 4) == "mb + SH"
}

test "beside the Holes tab, another ticked hole's rock can be given a role" {
  tab = open_holes()
  expect tab.value("Hole") == "B2" and tab.texts(css(".roles span")) == ["BAS", "QV"]
  expect tab.value("Limit for Au") == "0.2"

  tab.type("Role of QV", "Lost")
  tab.click("Copy ticked holes")
  expect helpers.columns_of(tab.copied() else "", ["HoleID", "Rock", "Au"])[2] == "A1|Lost core|"
  expect tab.texts(css(".totals dd")) == ["8.000 m", "4", "37.5%", "4.010", "1.337"]

  tab.click(role(:tab, "Strips"))
  expect tab.texts(css(".roles span")) == ["BAS"] and not tab.is_visible("Limit for Au")
}

test "beside the Holes tab, a choice is offered just while a hole that it affects is ticked" {
  set_time_limit(120s)
  tab = open_holes(Pasted {
    assays: "Hole,From,To,Au,Cu\nA,0,1,1,1\nB,0,1,1,0\nC,0,1,-1,1\nD,0,1,1,BDL",
  })

  labels: List<Text> = ["Zeros are", "Negatives are", "Limit for Cu"]
  for i, name in ["B", "C", "D"] {
    expect labels.filter(label => tab.is_visible(label)) == labels[i..]
    tab.click("Tick {name}")
  }

  expect not labels.any(label => tab.is_visible(label))
}

test "one hole's limit isn't shown as the limit of them all" {
  tab = open_holes(Pasted {
    assays: "Hole,From,To,Au\nA,0,1,<0.2\nA,1,2,BDL\nB,0,1,<0.4\nB,1,2,BDL",
  })

  expect tab.value("Limit for Au") == ""
  expect tab.attribute("Limit for Au", "placeholder") == "Each hole's own"

  enter(tab, "Limit for Au", "0.2")
  expect tab.value("Limit for Au") == "0.2"
  expect tab.texts(css("tbody td:nth-child(6)")) == ["0.100", "0.150"]
}

fn cutting(tab: BrowserTab) -> Text { tab.texts(css(".outcome"))[3] }

test "stage 4 counts each split sample once, for the element that's showing" {
  // Gold's first sample has a cut on each side of its resplit, and its second has one in lost core.
  tab = open_tables(
    "From,To,Rock\n0,7.5,BAS\n7.5,8.5,CL\n8.5,10,BAS",
    "From,To,Au,Cu\n0,7,1,\n3,3.5,2,\n7,10,3,\n1,3,,5\n3,5,,5\n5,6.5,,5\n6.5,8,,5",
  )
  expect cutting(tab) == "5 intervals of 2 m, 2 samples split"

  tab.type("Element", "Cu")
  expect cutting(tab) == "5 intervals of 2 m, 3 samples split"

  tab.type("Assays", "")
  expect cutting(tab) == "5 intervals of 2 m"
}

fn open_whole(rock_rows: Str, assay_rows: Str, elements: Str = "Au") -> BrowserTab {
  tab = open_tables("From,To,Rock\n{rock_rows}", "From,To,{elements}\n{assay_rows}")
  tab.type("Samples", "Keep them whole")
  tab
}

fn gold(tab: BrowserTab) -> List<Text> { exported(tab, ["From", "To", "Au"]) }

test "a rich sample raises two intervals until it's kept whole" {
  tab = open_tables("From,To,Rock\n0,5,BAS", "From,To,Au\n0,1,1\n1,2,9\n2,3,1\n3,4,1\n4,5,3")
  expect gold(tab) == ["0.000|1.667|4.20096", "1.667|3.334|2.59808", "3.334|5.000|2.20048"]
  expect cutting(tab) == "3 intervals of 1.666 to 1.667 m, 2 samples split"

  tab.type("Samples", "Keep them whole")
  expect gold(tab) == ["0.000|2.000|5", "2.000|3.000|1", "3.000|5.000|2"]
  expect column(tab, 5) == "5.000 | 1.000 | 2.000"
  expect cutting(tab) == "3 intervals of 1 to 2 m, 0 samples split"
}

test "a cut in the middle of a sample moves up" {
  tab = open_whole("0,6,BAS", "0,1,2\n1,3,5\n3,4.5,12\n4.5,6,1")

  expect gold(tab) == ["0.000|1.000|2", "1.000|4.500|8", "4.500|6.000|1"]
}

test "cuts that land at the hole's ends leave one interval" {
  tab = open_whole("0,8,BAS", "0,8,3")
  expect gold(tab) == ["0.000|8.000|3"]

  tab.type("Samples", "May be split")
  expect cutting(tab) == "4 intervals of 2 m, 1 sample split"
}

test "unsampled core can be cut anywhere, and so can lost core unless a sample goes on below it" {
  tab = open_whole("0,8,BAS", "0,5,NS\n5,6.5,4\n6.5,8,2")
  expect exported(tab, ["From", "To", "Au", "Au_sampled_m"])
    == ["0.000|2.000||0.000", "2.000|4.000||0.000", "4.000|6.500|4|1.500", "6.500|8.000|2|1.500"]

  retype(tab, "Rock log", "From,To,Rock\n0,1.5,BAS\n1.5,2.5,CL\n2.5,4,BAS")
  retype(tab, "Assays", "From,To,Au\n0,4,3")
  expect gold(tab) == ["0.000|4.000|3"]

  retype(tab, "Assays", "From,To,Au\n0,2.5,3\n2.5,4,5")
  expect gold(tab) == ["0.000|2.000|3", "2.000|4.000|5"]
}

test "resplits can be cut apart, unless another element has only the sample that they came from" {
  resplits = "0,1.5,1,\n1.5,4,5,"
  tab = open_whole("0,4,BAS", "0,4,3,\n{resplits}", elements: "Au,Cu")
  expect gold(tab) == ["0.000|1.500|1", "1.500|4.000|5"]

  tab.type("Assays", "From,To,Au,Cu\n0,4,3,50\n{resplits}")
  for (element, grade) in [("Au", "3.500"), ("Cu", "50.000")] {
    tab.type("Element", element)

    expect exported(tab, ["From", "To", "Au", "Cu"]) == ["0.000|4.000|3.5|50"]
    expect column(tab, 5) == grade
  }
}

test "the cuts that are moved are those that the Leftover choice gives" {
  tab = open_whole(
    "0,3,BAS\n3,7.2,QV",
    "0,1.2,1\n1.2,2.4,3\n2.4,3,4\n3,5.3,10\n5.3,6.5,6\n6.5,7.2,6",
  )
  tab.type("Leftover", "Keep it as it is")

  expect gold(tab) == ["0.000|2.400|2", "2.400|3.000|4", "3.000|5.300|10", "5.300|7.200|6"]
}

test "a protected boundary stays inside a sample, and the other cuts there still move" {
  // The cuts at 2 and 4 go to the sample's ends, one of which is beyond the boundary.
  tab = open_whole("0,6,BAS\n6,8,QV", "0,0.5,1\n0.5,6.5,9\n6.5,8,1")
  expect exported(tab, ["To", "Rock", "Au"])
    == ["0.500|BAS|1", "6.000|BAS|9", "6.500|QV|9", "8.000|QV|1"]
  expect cutting(tab) == "4 intervals of 0.5 to 5.5 m, 1 sample split"
  expect tab.is_visible("A protected boundary still splits a sample that runs across it.")

  tab.type("Role of BAS", "Blend")
  tab.type("Role of QV", "Blend")
  expect cutting(tab) == "3 intervals of 0.5 to 6 m, 0 samples split"
}

test "samples are kept whole in every hole and on the next visit, until the stages are reset" {
  set_time_limit(120s)
  tab = open_holes(Pasted {
    rocks: "HoleID,From,To,Rock\nA,0,5,BAS\nB,0,8,BAS",
    assays: "HoleID,From,To,Au\nA,0,1,1\nA,1,2,9\nA,2,3,1\nA,3,4,1\nA,4,5,3\nB,0,8,3",
  })

  tab.type("Samples", "Keep them whole")
  for _ in 0..2 {
    expect tab.texts(css(".totals dd")) == ["13.000 m", "4", "100%", "39.000", "3.000"]
    tab.click("Export ticked holes")
    file = tab.downloads().last() else panic("it was saved")
    expect helpers.columns_of(file.text().replace(",", "\t"), ["HoleID", "From", "To", "Au"])
      == ["A|0.000|2.000|5", "A|2.000|3.000|1", "A|3.000|5.000|2", "B|0.000|8.000|3"]

    tab.reload()
    tab.click(role(:tab, "Holes"))
  }

  expect tab.is_visible(css("option:checked", text: "Keep them whole"))
  tab.click("Reset the stages")
  expect tab.is_visible(css("option:checked", text: "May be split"))
  expect tab.texts(css(".totals dd"))[1] == "7"
}

test "samples may be split in a browser that kept its choices before there was that one" {
  tab = open_whole("0,8,BAS", "0,8,3")
  tab.store(:local, "drill-logs.settings", helpers.kept_choices)
  tab.reload()

  expect cutting(tab) == "4 intervals of 2 m, 1 sample split"
  expect tab.value("Sample overlaps") == "0"
}

test "a sample is kept whole across lost core, unless that's at a protected boundary" {
  set_time_limit(120s)
  shown: List<Text> = ["From", "To", "Au", "Au_sampled_m", "Lost_m"]
  tab = open_whole("0,2,BAS\n2,2.4,CL\n2.4,4.4,BAS", "0,1,1\n1,3.4,9\n3.4,4.4,2")
  expect exported(tab, shown) == ["0.000|1.000|1|1.000|0.000", "1.000|4.400|6.66667|3.000|0.400"]
  expect cutting(tab).ends_with(", 0 samples split")

  tab.type("Samples", "May be split")
  expect gold(tab) == ["0.000|2.200|5", "2.200|4.400|5.5"]
  expect cutting(tab).ends_with(", 1 sample split")

  retype(tab, "Rock log", "From,To,Rock\n0,2,BAS\n2,2.4,CL\n2.4,4.4,QV")
  for choice in ["May be split", "Keep them whole"] {
    tab.type("Samples", choice)

    expect exported(tab, ["To", "Rock", "Au"])
      == ["2.000|BAS|5", "2.400|Lost core|", "4.400|QV|5.5"]
    expect cutting(tab).ends_with(", 1 sample split")
  }
}

test "a sample is kept whole around a resplit, unless it gives its grade to no core" {
  tab = open_whole("0,4,BAS", "0,4,9\n1,2,1")
  expect gold(tab) == ["0.000|4.000|7"]

  retype(tab, "Assays", "From,To,Au\n0,4,9\n0,2,1\n2,4,3")
  expect gold(tab) == ["0.000|2.000|1", "2.000|4.000|3"]
}

test "a cut inside both a resplit and the sample around it splits two samples" {
  tab = open_tables("From,To,Rock\n0,4,BAS", "From,To,Au\n0,4,9\n1,3,1")

  expect cutting(tab) == "2 intervals of 2 m, 2 samples split"
}

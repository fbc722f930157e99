import test_tabs { BrowserTab, css, open_tab, role }
import ../helpers { column, open_holes, open_small_hole, open_tables, retype }
import ../tables/pasted { Pasted }

with test_tabs

fn enter(tab: BrowserTab, field: Str, text: Str) {
  tab.type(field, text)
  tab.press("enter")
}

test "each stage says what it did, and the totals agree" {
  tab = open_small_hole()

  expect tab.texts(css(".outcome")) == [
    "1 row trimmed, 3 boundaries protected",
    "1 below detection, 0 with no result",
    "1 sample retested, 1 trimmed",
    "5 intervals of 1 to 2 m, 3 samples split",
    "Ends 4.0 m down and 6.9 m across",
  ]

  tab.click(role(:tab, "Strips"))

  // That's 1 m of 0.1, 2 m of 2, 1 m of 12 and 1.5 m of 1.
  expect tab.texts(css(".ledger dd")) == [
    "8.000 m", "Recut: 8.000 m",
    "17.600", "Recut and rounded: 17.600",
    "68.8%", "2 m unsampled, 0.5 m lost",
    "3.200", "Over 5.5 m of samples",
  ]
}

test "a rock's role decides where the hole is cut" {
  tab = open_small_hole()
  tab.type("Role of QV", "Blend")
  expect column(tab, 4) == "BAS | BAS | QV | BAS | DOL"

  tab.type("Role of BAS", "Blend")
  expect column(tab, 2) == "1.750 | 3.500 | 5.250 | 7.000 | 8.000"
  expect column(tab, 4) == "BAS | BAS | BAS + QV | BAS | DOL"

  // CL is a clay here, so the sample across it counts in full.
  tab.type("Role of CL", "Protect")
  expect column(tab, 2) == "2.500 | 3.000 | 5.000 | 7.000 | 8.000"
  expect column(tab, 6) == "100% | 100% | 100% | 50.0% | 0%"

  tab.type("Rock overlaps", "Earlier row wins")
  expect column(tab, 4) == "BAS | BAS | BAS | BAS | DOL"
}

test "the choices about assays change the grades, and are kept until they're reset" {
  tab = open_small_hole()
  tab.type("Below detection", "The limit")
  tab.type("Retests", "Use the average")
  expect column(tab, 5) == "1.100 | 4.667 | 5.500 | 1.000 | no grade"

  tab.type("Sample overlaps", "Earlier row wins")
  tab.reload()
  expect column(tab, 5) == "1.100 | 4.667 | 10.000 | 1.000 | no grade"

  tab.click("Reset the stages")
  expect column(tab, 5) == "1.050 | 5.333 | 6.500 | 1.000 | no grade"
}

test "resetting the stages can be undone, until another choice is made here or in another tab" {
  tab = open_small_hole()
  tab.type("Role of QV", "Blend")
  enter(tab, "Length in metres", "3")
  tab.click("Reset the stages")
  tab.click("Undo")
  expect tab.value("Role of QV") == "blended" and tab.value("Length in metres") == "3"

  tab.click("Reset the stages")
  tab.type("Role of BAS", "Blend")
  expect not tab.is_visible("Undo")

  tab.click("Reset the stages")
  tab.type("Retests", "Use the first")
  expect not tab.is_visible("Undo")

  tab.click("Reset the stages")
  open_tab("/").type("Retests", "Use the first")
  expect not tab.is_visible("Undo")
}

test "a length is used once it's entered, and a bad one is turned down" {
  tab = open_small_hole()
  enter(tab, "Length in metres", "3")
  expect column(tab, 3) == "4.000 | 1.000 | 2.000 | 1.000"
  tab.type("Leftover", "Keep it as it is")
  expect column(tab, 3) == "3.000 | 1.000 | 1.000 | 2.000 | 1.000"

  enter(tab, "Length in metres", "0")
  expect tab.texts(role(:alert)).has("“0” wasn't used. Give a length from 0.1 to 1000 m.")
  expect tab.value("Length in metres") == "3"
}

test "zeros, negatives and BDL each get a choice when there are any" {
  tab = open_tables("", "From,To,Au,Ag\n0,2,0,BDL\n2,4,-0.5,3")
  expect column(tab, 5) == "0 | 0.250"
  tab.type("Zeros are", "Not sampled")
  tab.type("Negatives are", "Not sampled")
  expect column(tab, 5) == "no grade | no grade"

  tab.type("Element", "Ag")
  expect column(tab, 5) == "no grade | 3.000"
  enter(tab, "Limit for Ag", "0.2")
  expect column(tab, 5) == "0.100 | 3.000"
  enter(tab, "Limit for Ag", "")
  expect column(tab, 5) == "no grade | 3.000"
}

test "BDL goes by its own hole's limits, and a limit that's given is for every hole" {
  tab = open_tables(
    "",
    """
      Hole,From,To,Au
      A,0,2,BDL
      B,0,2,<0.01
      B,2,4,BDL
      C,0,2,<0.5
      C,2,4,BDL
      """,
  )
  expect column(tab, 5) == "no grade"
  tab.type("Hole", "B")
  expect column(tab, 5) == "0.005 | 0.005"
  tab.type("Hole", "C")
  expect column(tab, 5) == "0.250 | 0.250"

  enter(tab, "Limit for Au", "0.2")
  expect column(tab, 5) == "0.250 | 0.100"
  tab.type("Hole", "A")
  expect column(tab, 5) == "0.100"
}

test "dips can be positive downward" {
  tab = open_small_hole()
  tab.type("A downward dip", "Is positive")

  expect column(tab, 9) == "300.50 | 301.50 | 302.25 | 303.00 | 303.75"
  expect tab.is_visible("Ends 4.0 m up and 6.9 m across")
}

test "a role is for its rock in any case, as is one that a browser kept in capitals" {
  tab = open_tables("From,To,Rock\n0,1,Mb\n1,2,sh\n2,3,Cl", "")
  tab.store(:local, "drill-logs.settings", helpers.kept_choices)
  tab.reload()
  expect tab.value("Role of Mb") == "blended" and tab.value("Role of Cl") == "lost"

  tab.type("Role of sh", "Blend")
  retype(tab, "Rock log", "From,To,Rock\n0,1,mb\n1,2,SH")
  expect column(tab, 4) == "mb + SH"
}

test "beside the Holes tab, another ticked hole's rock can be given a role" {
  tab = open_holes()
  expect tab.value("Hole") == "B2" and tab.texts(css(".roles span")) == ["BAS", "QV"]
  expect tab.value("Limit for Au") == "0.2"

  tab.type("Role of QV", "Lost")
  expect helpers.exported_ticked(tab, ["HoleID", "Rock", "Au"])[2] == "A1|Lost core|"
  expect tab.texts(css(".totals dd")) == ["8.000 m", "4", "37.5%", "4.010", "1.337"]

  tab.click(role(:tab, "Strips"))
  expect tab.texts(css(".roles span")) == ["BAS"] and not tab.is_visible("Limit for Au")
}

test "beside the Holes tab, a choice is offered just while a hole that it affects is ticked" {
  set_time_limit(120s)
  tab = open_holes(Pasted {
    assays: "Hole,From,To,Au,Cu\nA,0,1,1,1\nB,0,1,1,0\nC,0,1,-1,1\nD,0,1,1,BDL",
  })

  labels: List<Text> = ["Zeros are", "Negatives are", "Limit for Cu"]
  for i, name in ["B", "C", "D"] {
    expect labels.filter(label => tab.is_visible(label)) == labels[i..]
    tab.click("Tick {name}")
  }

  expect not labels.any(label => tab.is_visible(label))
}

test "one hole's limit isn't shown as the limit of them all" {
  tab = open_holes(Pasted {
    assays: "Hole,From,To,Au\nA,0,1,<0.2\nA,1,2,BDL\nB,0,1,<0.4\nB,1,2,BDL",
  })

  expect tab.value("Limit for Au") == ""
  expect tab.attribute("Limit for Au", "placeholder") == "Each hole's own"

  enter(tab, "Limit for Au", "0.2")
  expect tab.value("Limit for Au") == "0.2"
  expect tab.texts(css("tbody td:nth-child(6)")) == ["0.100", "0.150"]
}

// What the lab's results count as: over range, -9 and resplits.
import test_tabs { css, role }
import ../helpers { column, exported, notes_to_check, open_tables, retype }

with test_tabs

test "a grade that rests on an over-range result is marked wherever it's shown" {
  tab = open_tables("", "From,To,Au\n0,1,>10\n1,4,2")
  expect column(tab, 5) == ">6.000 | 2.000"

  tab.click(role(:tab, "Strips"))
  expect tab.texts(css(".even .block")) == [">6.000", "2.000"]
  expect tab.texts(css(".inspector .grade b")) == [">6.000"]
}

// The tests of one sample, and its grade and mark under the latest, the first and the average.
table Retested | results: Str  | exports: Str             | has_note: Bool {
  raised       | "0.8 >100"    | "100|Au 0.8| 50.4|Au"    | true
  lowered      | ">10 <0.01"   | "0.005| 10|Au 5.0025|Au" | true
  between      | ">10 >100 40" | "40| 100|Au 70|Au"       | true
  answered     | ">10 25"      | "25| 25| 25|"            | false
  equaled      | "10 >10"      | "10| 10| 10|"            | false
  outranked    | ">100 >10"    | "100|Au 100|Au 100|Au"   | false
}

test "an over-range retest counts unless another test reaches its limit, and a lower one is noted" {
  set_time_limit(120s)
  tab = open_tables("From,To,Rock\n0,1,QV", "")
  for sample in Retested.all {
    rows = sample.results.words().list().map(result => "0,1,{result}")
    retype(tab, "Assays", "From,To,Au\n{rows.join("\n")}")
    for i, choice in ["Use the latest", "Use the first", "Use the average"] {
      tab.type("Retests", choice)

      expect exported(tab, ["Au", "Over_range"]) == [sample.exports.words().list()[i]]
      expect notes_to_check(tab).any(note => note.contains("lower result")) == sample.has_note
    }
  }
}

test "-9 is not sampled, and isn't the limit that BDL takes" {
  others = "1,2,BDL\n2,3,-9.00\n3,4,12"
  tab = open_tables("From,To,Rock\n0,4,BAS", "From,To,Au\n0,1,-9\n{others}")
  expect exported(tab, ["Au", "Au_sampled_pct"]) == ["|0", "12|50.0"]

  tab.type("Assays", "From,To,Au\n0,1,<9\n{others}")
  expect exported(tab, ["Au", "Au_sampled_pct"]) == ["4.5|100", "12|50.0"]
}

const resplit = "From,To,Au\n0,1,0.1\n0,4,2\n1,2,7\n2,3,0.5\n3,4,0.4"

test "resplits beat the sample that they came from, at first and after a reset" {
  tab = open_tables("From,To,Rock\n0,4,BAS", resplit)
  expect column(tab, 5) == "3.550 | 0.450"

  tab.type("Sample overlaps", "Later row wins")
  tab.reload()
  expect column(tab, 5) == "4.500 | 0.450"

  tab.click("Reset the stages")
  expect column(tab, 5) == "3.550 | 0.450" and not tab.is_visible(role(:button, "Reset the stages"))
}

test "a browser that kept Later row wins, when the stages started there, still has it" {
  tab = open_tables("From,To,Rock\n0,4,BAS", resplit)
  tab.store(:local, "drill-logs.settings", helpers.kept_choices)
  tab.reload()

  expect column(tab, 5) == "4.500 | 0.450"
}

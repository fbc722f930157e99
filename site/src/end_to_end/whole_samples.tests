// Stage 4's choice of "Keep them whole", and its count of the samples that are split.
import test_tabs { BrowserTab, css, role }
import ../helpers { column, exported, open_holes, open_tables, retype }
import ../tables/pasted { Pasted }

with test_tabs

fn cutting(tab: BrowserTab) -> Text { tab.texts(css(".outcome"))[3] }

test "stage 4 counts each split sample once, for the element that's showing" {
  // Gold's first sample has a cut on each side of its resplit, and its second has one in lost core.
  tab = open_tables(
    "From,To,Rock\n0,7.5,BAS\n7.5,8.5,CL\n8.5,10,BAS",
    "From,To,Au,Cu\n0,7,1,\n3,3.5,2,\n7,10,3,\n1,3,,5\n3,5,,5\n5,6.5,,5\n6.5,8,,5",
  )
  expect cutting(tab) == "5 intervals of 2 m, 2 samples split"

  tab.type("Element", "Cu")
  expect cutting(tab) == "5 intervals of 2 m, 3 samples split"

  tab.type("Assays", "")
  expect cutting(tab) == "5 intervals of 2 m"
}

fn open_whole(rock_rows: Str, assay_rows: Str, elements: Str = "Au") -> BrowserTab {
  tab = open_tables("From,To,Rock\n{rock_rows}", "From,To,{elements}\n{assay_rows}")
  tab.type("Samples", "Keep them whole")
  tab
}

fn gold(tab: BrowserTab) -> List<Text> { exported(tab, ["From", "To", "Au"]) }

test "a rich sample raises two intervals until it's kept whole" {
  tab = open_tables("From,To,Rock\n0,5,BAS", "From,To,Au\n0,1,1\n1,2,9\n2,3,1\n3,4,1\n4,5,3")
  expect gold(tab) == ["0.000|1.667|4.20096", "1.667|3.334|2.59808", "3.334|5.000|2.20048"]
  expect cutting(tab) == "3 intervals of 1.666 to 1.667 m, 2 samples split"

  tab.type("Samples", "Keep them whole")
  expect gold(tab) == ["0.000|2.000|5", "2.000|3.000|1", "3.000|5.000|2"]
  expect column(tab, 5) == "5.000 | 1.000 | 2.000"
  expect cutting(tab) == "3 intervals of 1 to 2 m, 0 samples split"
}

test "a cut in the middle of a sample moves up" {
  tab = open_whole("0,6,BAS", "0,1,2\n1,3,5\n3,4.5,12\n4.5,6,1")

  expect gold(tab) == ["0.000|1.000|2", "1.000|4.500|8", "4.500|6.000|1"]
}

test "cuts that land at the hole's ends leave one interval" {
  tab = open_whole("0,8,BAS", "0,8,3")
  expect gold(tab) == ["0.000|8.000|3"]

  tab.type("Samples", "May be split")
  expect cutting(tab) == "4 intervals of 2 m, 1 sample split"
}

test "unsampled core can be cut anywhere, and so can lost core unless a sample goes on below it" {
  tab = open_whole("0,8,BAS", "0,5,NS\n5,6.5,4\n6.5,8,2")
  expect exported(tab, ["From", "To", "Au", "Au_sampled_m"])
    == ["0.000|2.000||0.000", "2.000|4.000||0.000", "4.000|6.500|4|1.500", "6.500|8.000|2|1.500"]

  retype(tab, "Rock log", "From,To,Rock\n0,1.5,BAS\n1.5,2.5,CL\n2.5,4,BAS")
  retype(tab, "Assays", "From,To,Au\n0,4,3")
  expect gold(tab) == ["0.000|4.000|3"]

  retype(tab, "Assays", "From,To,Au\n0,2.5,3\n2.5,4,5")
  expect gold(tab) == ["0.000|2.000|3", "2.000|4.000|5"]
}

test "resplits can be cut apart, unless another element has only the sample that they came from" {
  resplits = "0,1.5,1,\n1.5,4,5,"
  tab = open_whole("0,4,BAS", "0,4,3,\n{resplits}", elements: "Au,Cu")
  expect gold(tab) == ["0.000|1.500|1", "1.500|4.000|5"]

  tab.type("Assays", "From,To,Au,Cu\n0,4,3,50\n{resplits}")
  for (element, grade) in [("Au", "3.500"), ("Cu", "50.000")] {
    tab.type("Element", element)

    expect exported(tab, ["From", "To", "Au", "Cu"]) == ["0.000|4.000|3.5|50"]
    expect column(tab, 5) == grade
  }
}

test "the cuts that are moved are those that the Leftover choice gives" {
  tab = open_whole(
    "0,3,BAS\n3,7.2,QV",
    "0,1.2,1\n1.2,2.4,3\n2.4,3,4\n3,5.3,10\n5.3,6.5,6\n6.5,7.2,6",
  )
  tab.type("Leftover", "Keep it as it is")

  expect gold(tab) == ["0.000|2.400|2", "2.400|3.000|4", "3.000|5.300|10", "5.300|7.200|6"]
}

test "a protected boundary stays inside a sample, and the other cuts there still move" {
  // The cuts at 2 and 4 go to the sample's ends, one of which is beyond the boundary.
  tab = open_whole("0,6,BAS\n6,8,QV", "0,0.5,1\n0.5,6.5,9\n6.5,8,1")
  expect exported(tab, ["To", "Rock", "Au"])
    == ["0.500|BAS|1", "6.000|BAS|9", "6.500|QV|9", "8.000|QV|1"]
  expect cutting(tab) == "4 intervals of 0.5 to 5.5 m, 1 sample split"
  expect tab.is_visible("A protected boundary still splits a sample that runs across it.")

  tab.type("Role of BAS", "Blend")
  tab.type("Role of QV", "Blend")
  expect cutting(tab) == "3 intervals of 0.5 to 6 m, 0 samples split"
}

test "samples are kept whole in every hole and on the next visit, until the stages are reset" {
  set_time_limit(120s)
  tab = open_holes(Pasted {
    rocks: "HoleID,From,To,Rock\nA,0,5,BAS\nB,0,8,BAS",
    assays: "HoleID,From,To,Au\nA,0,1,1\nA,1,2,9\nA,2,3,1\nA,3,4,1\nA,4,5,3\nB,0,8,3",
  })

  tab.type("Samples", "Keep them whole")
  for _ in 0..2 {
    expect tab.texts(css(".totals dd")) == ["13.000 m", "4", "100%", "39.000", "3.000"]
    tab.click("Export ticked holes")
    file = tab.downloads().last() else panic("it was saved")
    expect helpers.columns_of(file.text().replace(",", "\t"), ["HoleID", "From", "To", "Au"])
      == ["A|0.000|2.000|5", "A|2.000|3.000|1", "A|3.000|5.000|2", "B|0.000|8.000|3"]

    tab.reload()
    tab.click(role(:tab, "Holes"))
  }

  expect tab.is_visible(css("option:checked", text: "Keep them whole"))
  tab.click("Reset the stages")
  expect tab.is_visible(css("option:checked", text: "May be split"))
  expect tab.texts(css(".totals dd"))[1] == "7"
}

test "samples may be split in a browser that kept its choices before there was that one" {
  tab = open_whole("0,8,BAS", "0,8,3")
  tab.store(:local, "drill-logs.settings", helpers.kept_choices)
  tab.reload()

  expect cutting(tab) == "4 intervals of 2 m, 1 sample split"
  expect tab.value("Sample overlaps") == "0"
}

test "a sample is kept whole across lost core, unless that's at a protected boundary" {
  set_time_limit(120s)
  shown: List<Text> = ["From", "To", "Au", "Au_sampled_m", "Lost_m"]
  tab = open_whole("0,2,BAS\n2,2.4,CL\n2.4,4.4,BAS", "0,1,1\n1,3.4,9\n3.4,4.4,2")
  expect exported(tab, shown) == ["0.000|1.000|1|1.000|0.000", "1.000|4.400|6.66667|3.000|0.400"]
  expect cutting(tab).ends_with(", 0 samples split")

  tab.type("Samples", "May be split")
  expect gold(tab) == ["0.000|2.200|5", "2.200|4.400|5.5"]
  expect cutting(tab).ends_with(", 1 sample split")

  retype(tab, "Rock log", "From,To,Rock\n0,2,BAS\n2,2.4,CL\n2.4,4.4,QV")
  for choice in ["May be split", "Keep them whole"] {
    tab.type("Samples", choice)

    expect exported(tab, ["To", "Rock", "Au"])
      == ["2.000|BAS|5", "2.400|Lost core|", "4.400|QV|5.5"]
    expect cutting(tab).ends_with(", 1 sample split")
  }
}

test "a sample is kept whole around a resplit, unless it gives its grade to no core" {
  tab = open_whole("0,4,BAS", "0,4,9\n1,2,1")
  expect gold(tab) == ["0.000|4.000|7"]

  retype(tab, "Assays", "From,To,Au\n0,4,9\n0,2,1\n2,4,3")
  expect gold(tab) == ["0.000|2.000|1", "2.000|4.000|3"]
}

test "a cut inside both a resplit and the sample around it splits two samples" {
  tab = open_tables("From,To,Rock\n0,4,BAS", "From,To,Au\n0,4,9\n1,3,1")

  expect cutting(tab) == "2 intervals of 2 m, 2 samples split"
}

test "a sample of 15 km that's kept whole is one interval, which can be shown and exported" {
  set_time_limit(120s)
  tab = open_tables("", "From,To,Au\n0,15000,1000000", helpers.survey)
  tab.type("Samples", "Keep them whole")
  tab.click(role(:tab, "Strips"))

  expect tab.texts(css(".even .block")) == ["1000000.0"]
  expect exported(tab, ["Length", "Au", "Au_sampled_pct"]) == ["15000.000|1000000|100"]
}

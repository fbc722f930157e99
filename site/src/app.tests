import test_tabs { css, open_tab, role }
import ./helpers { column, exported, notes_to_check, open_small_hole, open_tables }

with test_tabs

test "the table has each interval's depths, rock, grade, share and position" {
  tab = open_small_hole()

  expect column(tab, 1) == "0.000 | 2.000 | 4.000 | 5.000 | 7.000"
  expect column(tab, 2) == "2.000 | 4.000 | 5.000 | 7.000 | 8.000"
  expect column(tab, 3) == "2.000 | 2.000 | 1.000 | 2.000 | 1.000"
  expect column(tab, 4) == "BAS | BAS | QV | BAS | DOL"

  // The second is (1 m × 2 + 0.5 m × 12) / 1.5 m, and the third is half 12 and half 1.
  expect column(tab, 5) == "1.050 | 5.333 | 6.500 | 1.000 | no grade"
  expect column(tab, 6) == "100% | 75.0% | 100% | 50.0% | 0%"
  expect column(tab, 7) == "100.87 | 102.60 | 103.90 | 105.20 | 106.50"
  expect column(tab, 8) == "200.00 | 200.00 | 200.00 | 200.00 | 200.00"
  expect column(tab, 9) == "299.50 | 298.50 | 297.75 | 297.00 | 296.25"
}

test "each element has its own sampled share" {
  tab = open_small_hole()
  tab.type("Element", "Cu")

  expect column(tab, 5) == "15.000 | 20.000 | 40.000 | 40.000 | no grade"
  expect column(tab, 6) == "100% | 50.0% | 50.0% | 50.0% | 0%"
}

test "the export and the copy have the chosen hole" {
  tab = open_tables("Hole,From,To,Rock\nA,0,1,QV\nB,0,2,BAS", "Hole,From,To,Au\nA,0,1,9\nB,0,1,4")
  tab.type("Hole", "B")
  tab.click("Export CSV")
  tab.click("Copy")
  file = tab.downloads()[0]

  expect file.name == "B-intervals.csv"
  expect file.text().lines()[1..] == ["B,0.000,2.000,2.000,BAS,0.000,4,1.000,50.0,,,,,,,,,,"]
  expect (tab.copied() else "").contains("B\t0.000\t2.000\t2.000\tBAS\t0.000\t4\t1.000\t50.0")
}

test "with no rows there's nothing to export, and the page says what to do" {
  tab = open_tables("", "")
  tab.click(role(:tab, "Intervals"))

  expect tab.is_disabled("Export CSV") and tab.is_disabled("Copy")
  tab.click("Paste the tables")
  expect tab.value("Rock log") == ""
}

test "every panel fits a phone" {
  tab = open_tab("/")
  tab.resize(390, 800)
  for panel in ["Tables", "Strips", "Intervals", "Notes 1 to check"] {
    tab.click(role(:tab, panel))
    expect not tab.overflows_horizontally(css("html"))
  }
}

test "the example's RL shows whole in a window 1440 px wide" {
  tab = open_tab("/")
  tab.resize(1440, 900)
  expect column(tab, 9).starts_with("371.65 | 369.68")

  (frame, heading) = (tab.bounding_box(css(".intervals")), tab.bounding_box(css("th", text: "RL")))
  expect heading.x + heading.width <= frame.x + frame.width
}

test "neither of the example's tables cuts off a cell or scrolls sideways at that width" {
  set_time_limit(120s)
  tab = open_tab("/")
  tab.resize(1440, 900)

  // The last heading's button reaches into the table's margin, so that cell is left out.
  parts = css(".intervals, .notes, td, th:not(:last-child), th button, th button *")
  tab.click("Notes 1 to check")
  expect not tab.overflows_horizontally(parts)

  // Sorting adds an arrow to a heading, and brings other rows into view.
  tab.click(role(:tab, "Intervals"))
  for heading in tab.texts(css("th")) {
    for _ in 0..2 {
      expect not tab.overflows_horizontally(parts)
      tab.click(css("th button", text: heading))
    }
  }
}

test "no run of clicks and keys breaks the page" {
  set_time_limit(120s)
  open_tab("/").run_random_steps(80)
}

test "nor does any that begins on the Holes tab" {
  set_time_limit(120s)
  helpers.open_holes().run_random_steps(60)
}

test "a hole of one millimeter, and one of 15 km, can be shown" {
  set_time_limit(120s)
  bottom = each("0.001", "15000")
  tab = open_tables(
    "From,To,Rock\n0,{bottom},BAS",
    "From,To,Au\n0,{bottom},1000000",
    helpers.survey,
  )
  tab.click(role(:tab, "Strips"))
  tab.click("Whole hole")

  expect tab.texts(css(".inspector .grade")) == ["1000000.0 Au, 100% sampled"]
  expect tab.count(css("polyline")) == 1 and tab.count(css(".even .block")) > 0
}

test "the export and the copy have the positions that the page shows" {
  tab = open_small_hole()
  tab.click("Export CSV")
  tab.click("Copy")

  expect tab.downloads()[0].text().lines()[2].contains(",102.598,200.000,298.500,")
  expect (tab.copied() else "").lines()[2].contains("\t102.598\t200.000\t298.500\t")
}

test "a grade that rests on an over-range result is marked wherever it's shown" {
  tab = open_tables("", "From,To,Au\n0,1,>10\n1,4,2")
  expect column(tab, 5) == ">6.000 | 2.000"

  tab.click(role(:tab, "Strips"))
  expect tab.texts(css(".even .block")) == [">6.000", "2.000"]
  expect tab.texts(css(".inspector .grade b")) == [">6.000"]
}

test "a hole and a rock are shown and exported as they're first written" {
  tab = open_tables(
    "Hole,From,To,Rock\nKd7a,0,1,Mb\nKd7a,1,2,MB",
    "Hole,From,To,Au\nKD7A,0,1,10\nKD7A,1,2,1",
  )

  expect exported(tab, ["HoleID", "From", "To", "Rock", "Au"]) == ["Kd7a|0.000|2.000|Mb|5.5"]
  expect tab.texts(css(".hole-name")) == ["Kd7a"] and tab.texts(css(".roles span")) == ["Mb"]
  expect column(tab, 4) == "Mb"
  expect notes_to_check(tab) == [
    "This hole's rock log has Mb and MB, which count as one rock.",
    "This hole has no direction readings, so its intervals have no positions.",
  ]

  tab.click("Export CSV")
  expect tab.downloads()[0].name == "Kd7a-intervals.csv"
}

test "the chosen hole stays chosen when the rock log brings another spelling of it" {
  tab = open_tables("", "Hole,From,To,Au\nA,0,1,9\nKD7A,0,1,4")
  tab.type("Hole", "KD7A")
  tab.type("Rock log", "Hole,From,To,Rock\nA,0,1,QV\nKd7a,0,1,BAS")

  expect exported(tab, ["HoleID", "Rock", "Au"]) == ["Kd7a|BAS|4"]
}

test "a sample of 15 km that's kept whole is one interval, which can be shown and exported" {
  set_time_limit(120s)
  tab = open_tables("", "From,To,Au\n0,15000,1000000", helpers.survey)
  tab.type("Samples", "Keep them whole")
  tab.click(role(:tab, "Strips"))

  expect tab.texts(css(".even .block")) == ["1000000.0"]
  expect exported(tab, ["Length", "Au", "Au_sampled_pct"]) == ["15000.000|1000000|100"]
}

import test_tabs { css, open_tab, role }
import ./helpers { column, open_small_hole, open_tables }

with test_tabs

test "the table has each interval's depths, rock, grade, share and position" {
  tab = open_small_hole()

  expect column(tab, 1) == "0.000 | 2.000 | 4.000 | 5.000 | 7.000"
  expect column(tab, 2) == "2.000 | 4.000 | 5.000 | 7.000 | 8.000"
  expect column(tab, 3) == "2.000 | 2.000 | 1.000 | 2.000 | 1.000"
  expect column(tab, 4) == "BAS | BAS | QV | BAS | DOL"

  // The second is (1 m × 2 + 0.5 m × 12) / 1.5 m, and the third is half 12 and half 1.
  expect column(tab, 5) == "1.050 | 5.333 | 6.500 | 1.000 | no grade"
  expect column(tab, 6) == "100% | 75.0% | 100% | 50.0% | 0%"
  expect column(tab, 7) == "100.87 | 102.60 | 103.90 | 105.20 | 106.50"
  expect column(tab, 8) == "200.00 | 200.00 | 200.00 | 200.00 | 200.00"
  expect column(tab, 9) == "299.50 | 298.50 | 297.75 | 297.00 | 296.25"
}

test "each element has its own sampled share" {
  tab = open_small_hole()
  tab.type("Element", "Cu")

  expect column(tab, 5) == "15.000 | 20.000 | 40.000 | 40.000 | no grade"
  expect column(tab, 6) == "100% | 50.0% | 50.0% | 50.0% | 0%"
}

test "with no rows there's nothing to export, and the page says what to do" {
  tab = open_tables("", "")
  tab.click(role(:tab, "Intervals"))

  expect tab.is_disabled("Export CSV") and tab.is_disabled("Copy")
  tab.click("Paste the tables")
  expect tab.value("Rock log") == ""
}

test "every panel fits a phone" {
  tab = open_tab("/")
  tab.resize(390, 800)
  for panel in ["Tables", "Strips", "Intervals", "Notes 1 to check"] {
    tab.click(role(:tab, panel))
    expect not tab.overflows_horizontally(css("html"))
  }
}

test "the example's RL shows whole in a window 1440 px wide" {
  tab = open_tab("/")
  tab.resize(1440, 900)
  expect column(tab, 9).starts_with("371.65 | 369.68")

  (frame, heading) = (tab.bounding_box(css(".intervals")), tab.bounding_box(css("th", text: "RL")))
  expect heading.x + heading.width <= frame.x + frame.width
}

test "neither of the example's tables cuts off a cell or scrolls sideways at that width" {
  set_time_limit(120s)
  tab = open_tab("/")
  tab.resize(1440, 900)

  // The last heading's button reaches into the table's margin, so that cell is left out.
  parts = css(".intervals, .notes, td, th:not(:last-child), th button, th button *")
  tab.click("Notes 1 to check")
  expect not tab.overflows_horizontally(parts)

  // Sorting adds an arrow to a heading, and brings other rows into view.
  tab.click(role(:tab, "Intervals"))
  for heading in tab.texts(css("th")) {
    for _ in 0..2 {
      expect not tab.overflows_horizontally(parts)
      tab.click(css("th button", text: heading))
    }
  }
}

test "no run of clicks and keys breaks the page" {
  set_time_limit(120s)
  open_tab("/").run_random_steps(80)
}

test "nor does any that begins on the Holes tab" {
  set_time_limit(120s)
  helpers.open_holes().run_random_steps(60)
}

test "a hole of one millimeter, and one of 15 km, can be shown" {
  set_time_limit(120s)
  bottom = each("0.001", "15000")
  tab = open_tables(
    "From,To,Rock\n0,{bottom},BAS",
    "From,To,Au\n0,{bottom},1000000",
    helpers.survey,
  )
  tab.click(role(:tab, "Strips"))
  tab.click("Whole hole")

  expect tab.texts(css(".inspector .grade")) == ["1000000.0 Au, 100% sampled"]
  expect tab.count(css("polyline")) == 1 and tab.count(css(".even .block")) > 0
}

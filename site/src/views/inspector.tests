import test_tabs { BrowserTab, css, open_tab, role, wait }
import ../helpers { exported, open_small_hole, open_tables }

with test_tabs

fn selected(tab: BrowserTab) -> Text { tab.texts(css(".inspector h2")).join("") }

test "the richest interval is selected at first, and a click shows another's working" {
  tab = open_small_hole()
  tab.click(role(:tab, "Strips"))
  expect selected(tab) == "4–5 m"

  tab.click(css(".even .block", text: "5.333"))
  expect selected(tab) == "2–4 m"
  expect tab.texts(css(".inspector .grade")) == ["5.333 Au, 75.0% sampled"]
  expect tab.texts(css(".working span, .working .total")) == [
    "0.500 m × 2",
    "0.500 m of lost core",
    "0.500 m × 2",
    "0.500 m × 12",
    "8.000 ÷ 1.500 m sampled = 5.333",
  ]
  expect tab.texts(css(".working button")) == ["line 3", "line 3", "line 5"]
  expect tab.texts(css(".position dd")) == ["102.60", "200.00", "298.50"]
  expect tab.bounding_box(css(".selection")).y == tab.bounding_boxes(css(".even .block"))[1].y
}

test "the working says which grades are a trace, a mean of retests and over range" {
  tab = open_tables("From,To,Rock\n0,2,BAS", "From,To,Au\n0,0.5,<0.2\n0.5,1,2\n0.5,1,4\n1,1.5,>10")
  tab.type("Retests", "Use the average")
  tab.click(role(:tab, "Strips"))

  expect tab.texts(css(".working span, .working button, .working .total")) == [
    "0.500 m × 0.1", "trace, line 2",
    "0.500 m × 3", "mean of lines 3, 4",
    "0.500 m × 10", "over range, line 5",
    "0.500 m not sampled",
    "6.550 ÷ 1.500 m sampled = 4.367",
  ]
  expect exported(tab, ["Au", "Au_sampled_pct", "Over_range"]) == ["4.36667|75.0|Au"]
}

test "the arrows move the selection, which stops at the ends and outlasts a recut" {
  tab = open_small_hole()
  tab.click(role(:tab, "Strips"))
  for _ in 0..3 { tab.press_in(css("#strips"), "down") }
  expect selected(tab) == "7–8 m" and tab.is_disabled("Interval below")
  expect tab.texts(css(".inspector .grade")) == ["no grade Au, 0% sampled"]

  tab.click("Interval above")
  tab.type("Role of QV", "Blend")
  tab.type("Role of BAS", "Blend")
  expect selected(tab) == "3.5–5.25 m"
}

test "a note and a row of the table each lead to their depth on the strips" {
  tab = open_tab("/")
  tab.click("Notes 1 to check")
  tab.click("Show 81.5–83 m")
  wait(100ms)
  expect selected(tab) == "81.5–83 m"
  expect tab.bounding_box(css(".selection")).overlaps(tab.bounding_box(css("#strips")))

  tab.click(role(:tab, "Intervals"))
  tab.click(role(:button, "2.600"))
  expect selected(tab) == "2.6–4.475 m"
}

test "a newcomer can go from the example to empty tables" {
  tab = open_tab("/")
  tab.click("Paste your own")

  expect tab.value("Rock log") == "" and tab.value("Collar") == ""
  expect not tab.is_visible("Paste your own")
}

import test_tabs { BrowserTab, css, role }
import ../helpers { open_small_hole, open_tables }

with test_tabs

fn center(tab: BrowserTab, selector: Str) -> Text {
  ["cx", "cy"]
    .map(
      name => ((tab.attribute(css(selector), name) else "").to_float() else F64.nan()).to_fixed(0)
    )
    .join(",")
}

test "the section and the plan put the selected interval where it is" {
  tab = open_small_hole()
  tab.click(role(:tab, "Strips"))

  // The hole's 6.93 m across fill the 208 pixels between the margins, which is 30 to a meter. The
  // selected interval's middle is 3.90 m across and 2.25 m down.
  expect center(tab, ".start") == "26,65" and center(tab, ".marker") == "143,133"
  expect tab.texts(css(".caption")) == ["RL, along 090°"]
  expect tab.texts(css("svg text")) == ["296", "298", "300"]

  // The highest grade is 12, so 1.05 and 1 are in the third color, and 6.5 is in the last.
  expect tab.texts(css("figcaption span")) == ["0", "0.24", "0.6", "1.44", "3", "6"]
  expect [2, 4, 5].map(heat => tab.count(css("polyline.heat-{heat}"))) == [2, 1, 1]
  expect tab.count(css("polyline.ungraded")) == 1

  tab.click("Plan")
  expect center(tab, ".start") == "26,125" and center(tab, ".marker") == "143,125"
}

test "with no direction readings, the page says how to get positions" {
  tab = open_tables(helpers.rocks, helpers.assays)
  tab.click(role(:tab, "Strips"))

  expect tab.count(css(".position")) == 0
  tab.click("Add direction readings")
  expect tab.is_focused("Direction readings")
}

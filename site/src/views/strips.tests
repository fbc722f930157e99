import test_tabs { BrowserTab, css, role, wait }
import ../helpers { open_small_hole, open_tables, retype }

with test_tabs

fn open_strips() -> BrowserTab {
  tab = open_small_hole()
  tab.resize(1400, 900)
  tab.click(role(:tab, "Strips"))
  tab
}

// The depth at which each of these is drawn, measured on the screen. The small hole is 8 m long.
fn tops(tab: BrowserTab, selector: Str) -> Text {
  plot = tab.bounding_box(css(".plot"))
  tab.bounding_boxes(css(selector))
    .map(box => ((box.y - plot.y) * 8.0 / plot.height).abs().to_fixed(1))
    .join(" ")
}

fn widths(tab: BrowserTab, selector: Str) -> List<F64> {
  tab.bounding_boxes(css(selector)).map(box => box.width)
}

test "each strip draws its own rows at their depths" {
  tab = open_strips()

  expect tab.texts(css(".logged .block")) == ["BAS", "QV", "CL", "DOL"]
  expect tops(tab, ".logged .block") == "0.0 4.0 2.5 7.0"
  expect tab.texts(css(".rocks .block")) == ["BAS", "CL", "BAS", "QV", "BAS", "DOL"]
  expect tops(tab, ".rocks .block") == "0.0 2.5 3.0 4.0 5.0 7.0"
  expect tab.texts(css(".reported .block")) == ["<0.2", "2", "8", "12", "1"]
  expect tops(tab, ".reported .block") == "0.0 1.0 3.5 3.5 4.5"
  expect tab.texts(css(".reported .unused")) == ["8"]
  expect tab.texts(css(".assays .block"))
    == ["0.100", "2.000", "lost core", "2.000", "12.000", "1.000", "not sampled"]
  expect tops(tab, ".assays .block") == "0.0 1.0 2.5 3.0 3.5 4.5 6.0"
  expect tab.texts(css(".even .block")) == ["1.050", "5.333", "6.500", "1.000", "no grade"]
  expect tops(tab, ".even .block") == "0.0 2.0 4.0 5.0 7.0"
  expect tab.texts(css(".shares .block")) == ["100%", "75.0%", "100%", "50.0%", "0%"]
  expect tops(tab, ".plot .boundary") == "4.0 5.0 7.0"
}

test "samples and intervals share one scale of grade" {
  tab = open_strips()
  richest = widths(tab, ".assays .bar")[3]
  for i, grade in [1.05, 5.333, 6.5, 1.0] {
    expect (widths(tab, ".even .bar")[i] - richest * grade / 12.0).abs() < 0.5
  }

  // On three powers of ten, a twelfth of the richest grade is 64% of the way along.
  tab.click("Log scale")
  expect (widths(tab, ".even .bar")[3] / richest).to_fixed(2) == "0.64"
}

test "a long hole is drawn as it's scrolled to, and can be seen whole" {
  tab = open_tables("From,To,Rock\n0,990,BAS\n990,1000,QV", "")
  tab.click(role(:tab, "Strips"))
  expect tab.texts(css(".rocks .block")) == ["BAS"] and tab.count(css(".even .block")) < 100

  tab.scroll_by(css("#strips"), 0.0, 100_000.0)
  wait(100ms)
  expect tab.texts(css(".tick")).last() == "1000" and not tab.texts(css(".tick")).has("0")

  tab.click("Whole hole")
  expect tab.count(css(".even .block")) == 500
  expect tab.bounding_box(css(".plot")).height < tab.bounding_box(css("#strips")).height
}

test "overlapping rows are side by side, and a share's bar is as long as the share" {
  tab = open_strips()
  results = tab.bounding_boxes(css(".reported .block"))
  expect results[2].x + results[2].width <= results[3].x + 0.1

  full = widths(tab, ".shares .block")[0]
  expect widths(tab, ".shares .partial .bar")[..2].map(width => (width / full).to_fixed(2))
    == ["0.75", "0.50"]
}

test "zooming stretches the strips, and zooming out undoes that" {
  tab = open_strips()
  expect tab.bounding_box(css(".plot")).height == 480.0
  tab.click("Zoom in")
  expect tab.bounding_box(css(".plot")).height == 768.0
  expect tops(tab, ".even .block") == "0.0 2.0 4.0 5.0 7.0"
  tab.click("Zoom out")
  expect tab.bounding_box(css(".plot")).height == 480.0
}

test "however many rows overlap, a strip draws only a few, and counts the rest" {
  set_time_limit(120s)
  tab = open_tables("", "")
  for (units, results) in [(1, 8), (9, 1), (30, 40)] {
    retype(tab, "Rock log", "From,To,Rock{"\n0,2,BAS".repeat(units)}\n2,3,QV")
    retype(tab, "Assays", "From,To,Au{"\n0,2,1".repeat(results)}\n2,3,5")
    tab.click(role(:tab, "Strips"))

    expect tab.count(css(".logged .block")) == min(units, 8) + 1
    expect tab.count(css(".reported .block")) == min(results, 8) + 1
    expect tab.texts(css(".undrawn b")) == match units {
      1 => []
      9 => ["1 row of the rock log"]
      else => ["22 rows of the rock log and 32 rows of the assays"]
    }
  }
}

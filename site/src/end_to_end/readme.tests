// The example in README.md, which has to run as it's shown.
import test_tabs { open_tab }

with test_tabs

const readme: Str = embed "../../../README.md"

test "README.md's four tables export the file that it shows" {
  blocks = readme.split_text("```csv\n").list()[1..].map(rest => Text(rest.cut_text("```").0))
  expect blocks.size == 5

  tab = open_tab("/")
  tab.click("Paste your own")
  for i, table in ["Rock log", "Assays", "Direction readings", "Collar"] {
    tab.type(table, blocks[i])
  }

  tab.click("Export CSV")
  file = tab.downloads()[0]
  expect file.name == "DD1-intervals.csv" and file.text().lines() == blocks[4].lines()
}

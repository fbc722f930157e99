// Rows that can't be taken as they're pasted: slipped cells, quotes, ditto marks and other batches.
import test_tabs { css }
import ../helpers { exported, exported_anyway, lines_left_out, open_tables, retype }

with test_tabs

const basalt = "From,To,Rock\n0,4,BAS"

test "each bad row gets one reason, and its table lists the first five where Notes has them all" {
  tab = open_tables(
    "",
    """
      HoleID,From,To,Type,Lab,Au
      A,0,2,HQ,ALS,1
      ,2,4,",",2,7
      ,4,6,HQ,ALS,3,7
      ,6,x,HQ,ALS,4
      HoleID,From,To,Lab,Type,Au
      A,8,10,",",5
      HoleID,From,To,Type,Lab,Au
      A,10,12,HQ,ALS,6
      """,
  )
  reasons = [
    "It seems to have ditto marks",
    "It has more cells than there are headings",
    "It doesn't name its hole",
    "These headings aren't the first row's",
    "The headings changed at line 6",
    "The headings changed at line 6",
    "The headings changed at line 6",
  ].map(reason => "{reason}, so the row is left out.")

  expect tab.texts(css(".problems li"))
    == List.filled_by(5, i => "Line {i + 3}: {reasons[i]}") + ["And 2 more."]
  expect lines_left_out(tab) == List.filled_by(7, i => "Assays, line {i + 3}")
  expect tab.texts(css("tr:has(.badge.danger) td.wrap")) == reasons
  expect exported_anyway(tab, ["From", "To", "Au"]) == ["0.000|2.000|1"]
}

test "a bad row isn't taken for another hole's because its cells have slipped" {
  tab = open_tables("From,To,Rock,Note,Hole\n0,2,BAS,fine,A\n2,3,QV,white, bucky,A", "")

  expect tab.is_visible("1 left out")
  tab.click("Export CSV")
  expect tab.is_visible("Go on anyway") and tab.downloads().is_empty()
}

test "a remark that begins with a quoted word doesn't spoil its table" {
  rocks = "From,To,Rock,Comment\n0,2,QV,\"Bucky\" quartz\n2,4,BAS,"
  tab = open_tables(rocks.replace(",", each(",", "\t")), "")

  expect tab.texts(css(".problems li")).is_empty()
  expect exported(tab, ["From", "To", "Rock"]) == ["0.000|2.000|QV", "2.000|4.000|BAS"]
  expect not tab.is_visible("Go on anyway")
}

test "a row with two ditto marks is left out, so its copper isn't exported as gold" {
  set_time_limit(120s)
  top = "From,To,Type,Lab,Au,Cu\n0,2,HQ,ALS,1,500"
  tab = open_tables(basalt, "")
  for separator in [",", "\t"] {
    retype(tab, "Assays", "{top}\n2,4,\",\",2,600".replace(",", separator))

    expect lines_left_out(tab) == ["Assays, line 3"]
    expect exported_anyway(tab, ["To", "Au", "Cu"]) == ["2.000|1|500", "4.000||"]
  }

  retype(tab, "Assays", "{top}\n2,4,\"HQ, half\",ALS,2,\"1,600\"")
  expect exported(tab, ["To", "Au", "Cu"]) == ["2.000|1|500", "4.000|2|1600"]
}

test "a second batch under headings that the page doesn't know isn't read by the first one's" {
  tab = open_tables(basalt, "From,To,Au,Cu\n0,2,1,500\nSAMP_FR,SAMP_TO,Cu,Au\n2,4,600,2")

  expect lines_left_out(tab) == ["Assays, line 3", "Assays, line 4"]
  expect exported_anyway(tab, ["To", "Au", "Cu"]) == ["2.000|1|500", "4.000||"]
}

test "a row of units or of blanks costs only itself, and the same headings again cost nothing" {
  tab = open_tables(basalt, "From,To,Au\nm,m,ppm\n0,2,1\n,,<0.01\nNULL,NULL,5\nFrom,To,Au\n2,4,2")

  // The last is for "ppm", which isn't a grade.
  expect lines_left_out(tab) == [2, 4, 5, 2].map(line => "Assays, line {line}")
  expect exported_anyway(tab, ["From", "To", "Au"]) == ["0.000|2.000|1", "2.000|4.000|2"]
}

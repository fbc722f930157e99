import csv

// These two read a table of depths, for the tests of each part that a sheet is made from.
pub fn spans(text: Str) -> Table<(Int, Int)> {
  open(text, [:from, :to]).read(row => {
    span = row.span()
    (Int(span.from), Int(span.to))
  })
}

pub fn problems(text: Str) -> List<Text> {
  spans(text).problems.map(problem => "{problem.line}: {problem.text}")
}

expect spans(each("From,To\n1,2.5", "to\tfrom\r\n2.5\t 1\r\n\t\r\n", "\nFrom;To;Note\n1;2.5"))
    .rows_of("")
  == [(1000, 2500)]

expect spans("From\tTo\tNote\n1,200\t1,201.5\t2\" vein").rows_of("") == [(1_200_000, 1_201_500)]
expect spans("From;To\n1,200;1,500").entries.is_empty()
expect spans("Hole,From,To\ndd1,0,1\nDD2,0,2\nDD1,1,3").rows_of("DD1") == [(0, 1000), (1000, 3000)]
expect spans("From,Logger,To").ignored == ["Logger"]

expect problems(each("", " \n")).is_empty()

expect problems("0,1\n1,2")
  == ["1: The first row has to be headings, and there's none for From or To."]

expect problems("From,To\n1,\"2") == ["2: The table can't be read, because a quote isn't closed."]

test "a bad row is left out by its line, and the others are kept" {
  text = "Hole,From,To\nA,0,1\n\nA,2,2\nA,x,3\nA,3\n,4,5\nA,5,6,7\nA,6,7,"

  expect spans(text).rows_of("A") == [(0, 1000), (6000, 7000)]
  expect problems(text).sorted() == [
    "4: To isn't deeper than From, so the row is left out.",
    "5: From is “x”, which isn't a depth from 0 to 15,000 m, so the row is left out.",
    "6: To is blank, so the row is left out.",
    "7: It doesn't name its hole, so the row is left out.",
    "8: It has more cells than there are headings, so the row is left out.",
  ]
}

test "no row goes missing without a word" (rows: List<(Text, Text)>) {
  var out = csv.Writer.for_programs(',')
  out.write_row(["From", "To", "Note"])
  for (from, to) in rows { out.write_row([from, to, "note"]) }
  found = spans(out.take_text())

  expect found.entries.size + found.problems.size == rows.size
}

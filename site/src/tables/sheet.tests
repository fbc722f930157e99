import csv

fn spans(text: Str) -> Table<(Int, Int)> {
  open(text, [:from, :to]).read(row => {
    span = row.span()
    (Int(span.from), Int(span.to))
  })
}

fn problems(text: Str) -> List<Text> {
  spans(text).problems.map(problem => "{problem.line}: {problem.text}")
}

expect spans(each("From,To\n1,2.5", "to\tfrom\r\n2.5\t 1\r\n\t\r\n", "\nFrom;To;Note\n1;2.5"))
    .rows_of("")
  == [(1000, 2500)]

expect spans("From\tTo\tNote\n1,200\t1,201.5\t2\" vein").rows_of("") == [(1_200_000, 1_201_500)]
expect spans("From;To\n1,200;1,500").entries.is_empty()
expect spans("Hole,From,To\ndd1,0,1\nDD2,0,2\nDD1,1,3").rows_of("DD1") == [(0, 1000), (1000, 3000)]
expect spans("From,Logger,To").ignored == ["Logger"]

expect problems(each("", " \n")).is_empty()

expect problems("0,1\n1,2")
  == ["1: The first row has to be headings, and there's none for From or To."]

expect problems("From,To\n1,\"2") == ["2: The table can't be read, because a quote isn't closed."]

test "a bad row is left out by its line, and the others are kept" {
  text = "Hole,From,To\nA,0,1\n\nA,2,2\nA,x,3\nA,3\n,4,5\nA,5,6,7\nA,6,7,"

  expect spans(text).rows_of("A") == [(0, 1000), (6000, 7000)]
  expect problems(text).sorted() == [
    "4: To isn't deeper than From, so the row is left out.",
    "5: From is “x”, which isn't a depth from 0 to 15,000 m, so the row is left out.",
    "6: To is blank, so the row is left out.",
    "7: It doesn't name its hole, so the row is left out.",
    "8: It has more cells than there are headings, so the row is left out.",
  ]
}

test "no row goes missing without a word" (rows: List<(Text, Text)>) {
  var out = csv.Writer.for_programs(',')
  out.write_row(["From", "To", "Note"])
  for (from, to) in rows { out.write_row([from, to, "note"]) }
  found = spans(out.take_text())

  expect found.entries.size + found.problems.size == rows.size
}

test "ditto marks can't hide the rows between them" {
  text = "From\tTo\tNote\n0\t2\tbasalt\n2\t4\t\"\n4\t5\tvein\n5\t7\t\"\n7\t8\tend"

  expect spans(text).rows_of("") == [(0, 2000), (7000, 8000)]
  expect problems(text)
    == ["3: A quote here runs on over other rows, so they're left out. Take out any ditto marks."]
}

test "ditto marks in the first or last column can't hide a row whose depths aren't numbers" {
  text = each("From,To,Note\n0,2,\"\n2m,4m,\"", "Note,From,To\n\",0m,2m\n\",2,4")

  expect problems(text) is [only] and only.starts_with("2: A quote here runs on")
}

expect problems("From,To,Note\n0,1,\"{each("\na, b\n", ",\n", "a,b,c\nd,")}\"").is_empty()

// What a logger might write, as it arrives. The last two are quoted as a spreadsheet would.
table Remark | text: Str           | opens_a_quote: Bool {
  plain      | "basalt"            | false
  inches     | "vein of 2\""       | false
  nickname   | "\"Bucky\" quartz"  | false
  ditto      | "\""                | true
  unclosed   | "\"bucky"           | true
  with_comma | "\"1,2,3\""         | false
  two_lines  | "\"1, 2\n3, 4, 5\"" | false
}

type RemarkColumn = Int where 0 <= it <= 3

test "whatever its remarks, a table is read just as it was written, or says that it wasn't" (
  remarks: List<Remark>,
  column: RemarkColumn,
  has_tabs: Bool,
) {
  var rows: List<List<Text>> = [["From", "To", "Au"]]
  rows[0].insert(column, "Note")
  for i, remark in remarks {
    rows.push(["{i}", "{i + 1}", "0.5"])
    rows[i + 1].insert(column, remark.text)
  }

  found = spans(rows.map(row => row.join(if has_tabs { "\t" } else { "," })).join("\n"))
  written = List.filled_by(remarks.size, i => (i * 1000, i * 1000 + 1000))

  expect found.rows_of("").all(span => written.has(span))
  expect (found.rows_of("") == written) == found.problems.is_empty()
  if not remarks.any(remark => remark.opens_a_quote) { expect found.problems.is_empty() }
}

// What a cell holds, and how that's written. A comma stands for the table's separator.
table Filling | holds: Str | written: Str {
  blank       | ""         | ""
  word        | "HQ"       | "HQ"
  ditto       | "\""       | "\""
  ditto_first | "\""       | "\" "
  ditto_last  | "\""       | " \""
  list        | "a,b"      | "\"a,b\""
  leading     | ",b"       | "\",b\""
  trailing    | "a,"       | "\"a,\""
}

// Row i is in hole Hi, and runs from i to i + 1. Each of those cells comes after one of the others.
fn filled_row(i: Int, others: [Text]) -> List<Text> {
  [others[0], others[1], "H{i}", others[2], "{i}", others[3], "{i + 1}", others[4]]
}

fn open_filled(rows: [[Filling; 5]], separator: Str) -> Sheet {
  lines = List.filled_by(rows.size, i => filled_row(i, rows[i].map(it => Text(it.written))))
  text = "A,B,Hole,C,From,D,To,E\n{lines.map(line => line.join(",")).join("\n")}"
  open(text.replace(",", separator), [:from, :to])
}

test "wherever ditto marks are, no cell is read under another heading than its own" (
  rows: List<[Filling; 5]>,
) {
  separator = each(",", "\t", ";", "|")
  sheet = open_filled(rows, separator)
  for row in sheet.rows {
    i = row.line - 2
    held = rows[i].map(it => Text(it.holds.replace(",", separator).trim()))
    expect row.cells == filled_row(i, held)
  }

  expect (sheet.rows.size == rows.size) == sheet.problems.is_empty()
}

test "a row whose ditto marks pair up costs only itself, and only its own hole" (
  dittos: List<[Bool; 4]>,
) {
  rows = dittos.map(marked => {
    var row = [Filling.word; 5]
    for column, is_ditto in marked[..] + [marked.count(it => it) % 2 == 1] {
      if is_ditto { row[column] = :ditto }
    }

    row
  })

  sheet = open_filled(rows, each(",", "\t", ";", "|"))
  marked = List.filled_by(rows.size, i => i).filter(i => rows[i].has(:ditto))

  expect sheet.problems.map(problem => "{problem.line} {problem.hole}")
    == marked.map(i => "{i + 2} H{i}")
  expect sheet.rows.size == rows.size - marked.size
}

expect problems("From,To,\",\",Au\n0,1,a,b,5")
  == ["1: The table can't be read, because its headings have ditto marks."]

test "a table with tabs is split at them, however many commas its remarks have" {
  row = "\t\"1, 2\n3, 4, 5\"\t"

  expect spans("From\tNote\tTo\n0{row}1\n1{row}2\n2{row}3").rows_of("")
    == [(0, 1000), (1000, 2000), (2000, 3000)]
}

expect problems("From,To,Note\n0,1,\"\t\n\t\n\t\n\ta\"\n1,2,b").is_empty()
expect spans("\"Hole\nID\"\tFrom\tTo\nA\t1\t2").rows_of("A") == [(1000, 2000)]

table Mark   | text: Str {
  word       | "a"
  space      | " "
  quote      | "\""
  comma      | ","
  tab        | "\t"
  line_break | "\n"
}

fn spelled(marks: [Mark]) -> Text { marks.map(mark => mark.text).join("") }

test "a cell that begins with a pair of quotes is read as it's written, beside any quoted cell" (
  inside: List<Mark>,
  after: List<Mark>,
  neighbor: List<Mark>,
  has_tabs: Bool,
) {
  separator = if has_tabs { Mark.tab } else { Mark.comma }
  in_cell = [inside, after].map(
    marks => spelled(marks.filter(mark => mark != separator and mark != :line_break))
  )
  remark = "\"{in_cell[0].replace("\"", "")}\"{each(" ", "a")}{in_cell[1]}z"
  other = "y{spelled(neighbor)}z"
  quoted = "\"{other.replace("\"", "\"\"")}\""
  rows: List<List<Text>> = [
    ["A", "From", "B", "C"],
    [remark, "1", quoted, remark],
    [quoted, "2", remark, quoted],
  ]
  sheet = open(rows.map(row => row.join(separator.text)).join(each("\n", "\r\n")), [:from])

  expect sheet.problems.is_empty()
  expect sheet.rows.map(row => row.cells)
    == [[remark, "1", other, remark], [other, "2", remark, other]]
}

// These are a ditto mark and an inch mark, which mustn't take in the grade between them.
test "a pair of quotes with a separator or a line break between them is still refused" {
  rows = each("0,1,\",5,2\" wide", "0,1,\"\n1,2,,5,2\" wide")

  expect problems("From,To,Note,Au,Vein\n{rows}") is [only] and only.contains("can't be read")
}

// Headings with two kinds of separator leave it to be guessed from the rows.
expect spans("From\tNote, if any\tTo\n0\t\"Bucky\" quartz, white\t1").rows_of("") == [(0, 1000)]

expect spans("\u{feff}\"Note,\"\"if\"\" any\",From,To\na,0,1").rows_of("") == [(0, 1000)]

type Name = Int where 0 <= it <= 4

test "each row goes to the hole that it names in any case, in the table's order" (
  named: List<Name>,
) {
  spellings: List<Text> = ["a", "A", "b", "B", ""]
  rows = List.filled_by(named.size, i => "\n{spellings[named[i]]},{i},{i + 1}")
  found = spans("Hole,From,To{rows.join("")}")
  for asked in 0..4 {
    own = List.filled_by(named.size, i => i).filter(i => named[i] / 2 == asked / 2)
    expect found.rows_of(spellings[asked]).map(span => span.0 / 1000) == own
  }

  expect found.rows_of("").is_empty() and not found.names_no_hole()
}

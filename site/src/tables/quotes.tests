import ./sheet { Sheet, open, problems, spans }

test "ditto marks can't hide the rows between them" {
  text = "From\tTo\tNote\n0\t2\tbasalt\n2\t4\t\"\n4\t5\tvein\n5\t7\t\"\n7\t8\tend"

  expect spans(text).rows_of("") == [(0, 2000), (7000, 8000)]
  expect problems(text)
    == ["3: A quote here runs on over other rows, so they're left out. Take out any ditto marks."]
}

test "ditto marks in the first or last column can't hide a row whose depths aren't numbers" {
  text = each("From,To,Note\n0,2,\"\n2m,4m,\"", "Note,From,To\n\",0m,2m\n\",2,4")

  expect problems(text) is [only] and only.starts_with("2: A quote here runs on")
}

expect problems("From,To,Note\n0,1,\"{each("\na, b\n", ",\n", "a,b,c\nd,")}\"").is_empty()

// What a logger might write, as it arrives. The last two are quoted as a spreadsheet would.
table Remark | text: Str           | opens_a_quote: Bool {
  plain      | "basalt"            | false
  inches     | "vein of 2\""       | false
  nickname   | "\"Bucky\" quartz"  | false
  ditto      | "\""                | true
  unclosed   | "\"bucky"           | true
  with_comma | "\"1,2,3\""         | false
  two_lines  | "\"1, 2\n3, 4, 5\"" | false
}

type RemarkColumn = Int where 0 <= it <= 3

test "whatever its remarks, a table is read just as it was written, or says that it wasn't" (
  remarks: List<Remark>,
  column: RemarkColumn,
  has_tabs: Bool,
) {
  var rows: List<List<Text>> = [["From", "To", "Au"]]
  rows[0].insert(column, "Note")
  for i, remark in remarks {
    rows.push(["{i}", "{i + 1}", "0.5"])
    rows[i + 1].insert(column, remark.text)
  }

  found = spans(rows.map(row => row.join(if has_tabs { "\t" } else { "," })).join("\n"))
  written = List.filled_by(remarks.size, i => (i * 1000, i * 1000 + 1000))

  expect found.rows_of("").all(span => written.has(span))
  expect (found.rows_of("") == written) == found.problems.is_empty()
  if not remarks.any(remark => remark.opens_a_quote) { expect found.problems.is_empty() }
}

// What a cell holds, and how that's written. A comma stands for the table's separator.
table Filling | holds: Str | written: Str {
  blank       | ""         | ""
  word        | "HQ"       | "HQ"
  ditto       | "\""       | "\""
  ditto_first | "\""       | "\" "
  ditto_last  | "\""       | " \""
  list        | "a,b"      | "\"a,b\""
  leading     | ",b"       | "\",b\""
  trailing    | "a,"       | "\"a,\""
}

// Row i is in hole Hi, and runs from i to i + 1. Each of those cells comes after one of the others.
fn filled_row(i: Int, others: [Text]) -> List<Text> {
  [others[0], others[1], "H{i}", others[2], "{i}", others[3], "{i + 1}", others[4]]
}

fn open_filled(rows: [[Filling; 5]], separator: Str) -> Sheet {
  lines = List.filled_by(rows.size, i => filled_row(i, rows[i].map(it => Text(it.written))))
  text = "A,B,Hole,C,From,D,To,E\n{lines.map(line => line.join(",")).join("\n")}"
  open(text.replace(",", separator), [:from, :to])
}

test "wherever ditto marks are, no cell is read under another heading than its own" (
  rows: List<[Filling; 5]>,
) {
  separator = each(",", "\t", ";", "|")
  sheet = open_filled(rows, separator)
  for row in sheet.rows {
    i = row.line - 2
    held = rows[i].map(it => Text(it.holds.replace(",", separator).trim()))
    expect row.cells == filled_row(i, held)
  }

  expect (sheet.rows.size == rows.size) == sheet.problems.is_empty()
}

test "a row whose ditto marks pair up costs only itself, and only its own hole" (
  dittos: List<[Bool; 4]>,
) {
  rows = dittos.map(marked => {
    var row = [Filling.word; 5]
    for column, is_ditto in marked[..] + [marked.count(it => it) % 2 == 1] {
      if is_ditto { row[column] = :ditto }
    }

    row
  })

  sheet = open_filled(rows, each(",", "\t", ";", "|"))
  marked = List.filled_by(rows.size, i => i).filter(i => rows[i].has(:ditto))

  expect sheet.problems.map(problem => "{problem.line} {problem.hole else "none"}")
    == marked.map(i => "{i + 2} H{i}")
  expect sheet.rows.size == rows.size - marked.size
}

expect problems("From,To,\",\",Au\n0,1,a,b,5")
  == ["1: The table can't be read, because its headings have ditto marks."]

table Mark   | text: Str {
  word       | "a"
  space      | " "
  quote      | "\""
  comma      | ","
  tab        | "\t"
  line_break | "\n"
}

fn spelled(marks: [Mark]) -> Text { marks.map(mark => mark.text).join("") }

test "a cell that begins with a pair of quotes is read as it's written, beside any quoted cell" (
  inside: List<Mark>,
  after: List<Mark>,
  neighbor: List<Mark>,
  has_tabs: Bool,
) {
  separator = if has_tabs { Mark.tab } else { Mark.comma }
  in_cell = [inside, after].map(
    marks => spelled(marks.filter(mark => mark != separator and mark != :line_break))
  )
  remark = "\"{in_cell[0].replace("\"", "")}\"{each(" ", "a")}{in_cell[1]}z"
  other = "y{spelled(neighbor)}z"
  quoted = "\"{other.replace("\"", "\"\"")}\""
  rows: List<List<Text>> = [
    ["A", "From", "B", "C"],
    [remark, "1", quoted, remark],
    [quoted, "2", remark, quoted],
  ]
  sheet = open(rows.map(row => row.join(separator.text)).join(each("\n", "\r\n")), [:from])

  expect sheet.problems.is_empty()
  expect sheet.rows.map(row => row.cells)
    == [[remark, "1", other, remark], [other, "2", remark, other]]
}

// These are a ditto mark and an inch mark, which mustn't take in the grade between them.
test "a pair of quotes with a separator or a line break between them is still refused" {
  rows = each("0,1,\",5,2\" wide", "0,1,\"\n1,2,,5,2\" wide")

  expect problems("From,To,Note,Au,Vein\n{rows}") is [only] and only.contains("can't be read")
}

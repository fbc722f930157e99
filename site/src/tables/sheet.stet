// Splits a pasted table into rows and cells, and keeps track of what couldn't be read.
import csv
import unicode
import ../rules/names
import ../rules/span { Depth, Span }
import ./cells
import ./headings { Field }

// Something that was left out. `hole` is empty if it isn't known which hole it's about.
pub data Problem { line: Size, hole: Text = "", text: Text }

// Why a row can't be used.
pub data Unreadable { reason: Text }

// `hole` is empty if the table has no column for it.
pub data Row { line: Size, hole: Text, cells: List<Text>, has_ditto_marks: Bool = false }

pub data Sheet {
  headings: List<Text> = [],
  heading_line: Size = 1,
  columns: Map<Field, Size> = Map(),
  rows: List<Row> = [],
  problems: List<Problem> = [],
}

pub data Entry<T> { hole: Text, value: T }

// What was read from a sheet. `by_hole` has the entries again, by their holes' keys. `used` and
// `ignored` are the headings of its columns.
pub type Table<T: Copy> {
  pub readonly entries: List<Entry<T>>,
  by_hole: Map<Text, List<Entry<T>>>,
  pub problems: List<Problem>,
  pub used: List<Text>,
  pub ignored: List<Text>,
}
  claim every entry in @entries { @by_hole.has(names.key(entry.hole)) }
  claim every key, own in @by_hole {
    identical(own, @entries.filter(entry => names.key(entry.hole) == key))
  }

// If one of the `needed` columns is missing, the sheet has no rows, and a problem says why. The
// first two of them have to be columns of numbers, so that a later row of headings stands out.
pub fn open(text: Str, needed: [Field]) -> Sheet {
  (lines, problems) = split(text) catch error {
    return refused(error.line, "The table can't be read, because {error.kind.message()}.")
  }

  first = lines.first() else return Sheet { problems }
  if first.has_ditto_marks {
    return refused(first.line, "The table can't be read, because its headings have ditto marks.")
  }

  var sheet = Sheet { headings: first.cells, heading_line: first.line, problems }
  for field in [Field.hole] + needed {
    if headings.find(field, first.cells) is some(column) { sheet.columns[field] = column }
  }

  missing = needed.filter(field => not sheet.columns.has(field)).map(field => field.label)
  if not missing.is_empty() {
    return refused(
      first.line,
      "The first row has to be headings, and there's none for {missing.join(" or ")}.",
    )
  }

  var changed_at: Size? = none
  for row in lines[1..] {
    if changed_at is some(line) {
      sheet.problems.push(left_out(row.line, "", "The headings changed at line {line}"))
    } else if not sheet.is_headings(row, needed) {
      sheet.add(row)
    } else if row.cells != first.cells {
      sheet.problems.push(left_out(row.line, "", "These headings aren't the first row's"))
      changed_at = row.line
    }
  }

  sheet
}

// Batches that are pasted one under another each bring their own headings, which the page may not
// know. A row of units or of blanks, such as `m,m` or `NULL,NULL`, has the same word twice.
fn Sheet.is_headings(self, row: Row, needed: [Field]) -> Bool {
  if needed is [first, second, ..] and are_different_words(@cell(row, first), @cell(row, second)) {
    return true
  }

  row.cells.all(cell => cells.number(cell) is none)
    and needed.all(field => headings.find(field, row.cells) is not none)
}

fn are_different_words(a: Str, b: Str) -> Bool {
  begins_with_letter(a) and begins_with_letter(b) and not a.equals_no_case_ascii(b)
}

fn begins_with_letter(cell: Str) -> Bool { cell.first_chars(1).chars.any(unicode.is_letter) }

pub fn refused(line: Size, text: Str) -> Sheet { Sheet { problems: [Problem { line, text }] } }

fn split(text: Str) -> (List<Row>, List<Problem>) {
  separator = separator_of(text)

  // Descriptions have bare quotes in them, as in `2" vein`.
  repaired = csv.repair(with_remarks_quoted(text, separator), separator, csv.Leniency {
    quotes: :allow_bare,
  })

  var reader = csv.reader(repaired, separator), rows = List<Row>(), problems = List<Problem>()
  while reader.next() {
    width = rows.first()?.cells.size
    if reader.row.any(cell => holds_a_row(cell, separator, width)) {
      problems.push(Problem {
        line: reader.line,
        text: "A quote here runs on over other rows, so they're left out. Take out any ditto marks.",
      })

      continue
    }

    has_ditto_marks = reader.row.any(cell => is_between_ditto_marks(cell, separator))
    row = if has_ditto_marks {
      tidied(with_ditto_marks(reader.row, separator), separator)
    } else {
      tidied(reader.row, separator)
    }

    if row.any(cell => not cell.is_empty()) {
      rows.push(Row { line: reader.line, hole: "", cells: row, has_ditto_marks })
    }
  }

  (rows, problems)
}

// Where semicolons separate the cells, a comma is likely to be a decimal mark.
fn tidied(row: [Text], separator: csv.Separator) -> List<Text> {
  row.map(cell => if separator == ';' {
    Text(unicode.trim(cell))
  } else {
    cells.without_thousands_marks(unicode.trim(cell))
  })
}

// Quotes each cell such as `"Bucky" quartz`, so that it's read as it's written. csv's :allow_stray
// would also take a separator between the quotes, where a ditto mark may have run cells together.
fn with_remarks_quoted(text: Str, separator: csv.Separator) -> Text {
  if not text.has('"') { return text }

  ends = ascii_set_where(c => c == separator or c is '\r' | '\n')
  var quoted = "", rest = text.trim_prefix("\u{feff}"), is_in_quotes = false
  loop {
    (piece, after) = rest.cut_in(ends)
    if not is_in_quotes and has_text_after_quotes(piece) {
      quoted.add("\"{piece.replace("\"", "\"\"")}\"")
    } else {
      quoted.add(piece)
      if (is_in_quotes or piece.starts_with("\"")) and piece.count("\"") % 2 == 1 {
        is_in_quotes = not is_in_quotes
      }
    }

    next = after else return quoted
    quoted.add(rest[piece.size..=piece.size])
    rest = next
  }
}

// A doubled quote doesn't close a pair.
fn has_text_after_quotes(cell: Str) -> Bool {
  opened = (cell.strip_prefix("\"") else return false).replace("\"\"", "")
  opened.find('"') is some(closed_at) and closed_at + 1 < opened.size
}

// The punctuation in remarks of several lines can outvote the real separator, so the headings have
// the first say.
fn separator_of(text: Str) -> csv.Separator {
  (first_line, _) = text.trim().cut('\n')
  candidates: List<csv.Separator> = ['\t', ',', ';', '|']
  if candidates.filter(it => first_line.has(it)) is [only] {
    only
  } else {
    csv.guess_separator(text)
  }
}

// Two ditto marks read as the quotes around one cell, which takes in the rows between them. Every
// row has two numbers or more. A description may list numbers too, but has spaces after its commas.
// `width` is the number of headings, once they've been read.
fn holds_a_row(cell: Str, separator: csv.Separator, width: Size?) -> Bool {
  if not cell.has('\n') { return false }
  if is_between_ditto_marks(cell, separator) { return true }

  // Marks in the first or last column have a line break on one side, and a row's cells between.
  if width is some(count)
      and cell.split(separator).list().size >= count
      and is_between_ditto_marks(cell.replace("\n", "{Char(separator)}"), separator) {
    return true
  }

  parts = cell.replace(", ", " ").lines().flat_map(line => line.split(separator).list())
  parts.count(part => cells.number(cells.without_thousands_marks(part)) is not none) >= 2
}

// Each mark has a cell to itself, so what's between two of them begins and ends with a separator.
fn is_between_ditto_marks(cell: Str, separator: csv.Separator) -> Bool {
  if not cell.has(separator) { return false }
  spaced = cell.replace("\u{a0}", " ")
  bare = spaced.trim_chars(ascii_set(" "))
  bare[0] == separator and bare[bare.size - 1] == separator
}

// Puts the marks back, so that the row's hole and depths are under their own headings again.
fn with_ditto_marks(row: [Text], separator: csv.Separator) -> List<Text> {
  row.flat_map(cell => if is_between_ditto_marks(cell, separator) {
    "\"{cell}\"".split(separator).map(part => Text(part))
  } else {
    [cell]
  })
}

fn Sheet.add(edit self, row: Row) {
  hole = @cell(row, :hole)
  if row.has_ditto_marks {
    @problems.push(left_out(row.line, hole, "It seems to have ditto marks"))
  } else if row.cells.find_last_where(cell => not cell.is_empty()) is some(last)
      and last >= @headings.size {
    @problems.push(left_out(row.line, hole, "It has more cells than there are headings"))
  } else if hole.is_empty() and @columns.has(:hole) {
    @problems.push(left_out(row.line, hole, "It doesn't name its hole"))
  } else {
    @rows.push(Row { ..row, hole })
  }
}

fn left_out(line: Size, hole: Str, reason: Str) -> Problem {
  Problem { line, hole, text: "{reason}, so the row is left out." }
}

// `more_columns` are those that `read_row` uses besides the sheet's own.
pub fn Sheet.read<T: Copy>(
  self,
  read_row: fn(Row) -> T fails Unreadable,
  more_columns: [Size] = [],
) -> Table<T> {
  var entries = List<Entry<T>>(), problems = @problems, used = List<Text>(), ignored = List<Text>()
  for row in @rows {
    value = read_row(row) catch unreadable {
      problems.push(left_out(row.line, row.hole, unreadable.reason))
      continue
    }

    entries.push(Entry { hole: row.hole, value })
  }

  for column, heading in @headings {
    if more_columns.has(column) or @columns.any((_, own) => own == column) {
      used.push(heading)
    } else if not heading.is_empty() {
      ignored.push(heading)
    }
  }

  by_hole = entries.group_by(entry => names.key(entry.hole))
  Table { entries, by_hole, problems, used, ignored }
}

// A row may leave off its last cells, which are then blank.
pub fn Row.cell(self, column: Size) -> Str {
  if column < @cells.size { @cells[column] } else { "" }
}

pub fn Sheet.cell(self, row: Row, field: Field) -> Text {
  row.cell(@columns.get(field) else return "")
}

pub fn Sheet.depth(self, row: Row, field: Field) -> Depth {
  cell = @cell(row, field)
  cells.depth(cell) else fail bad_cell(field, cell, "a depth from 0 to 15,000 m")
}

pub fn Sheet.number(self, row: Row, field: Field, low: Int, high: Int) -> F64 {
  cell = @cell(row, field)
  if cells.number(cell) is some(value) and F64(low) <= value <= F64(high) { return value }
  fail bad_cell(field, cell, "a number from {low.with_commas()} to {high.with_commas()}")
}

pub fn Sheet.span(self, row: Row) -> Span {
  (from, to) = (@depth(row, :from), @depth(row, :to))
  if to <= from { fail Unreadable { reason: "To isn't deeper than From" } }
  Span { from, to }
}

fn bad_cell(field: Field, cell: Str, wanted: Str) -> Unreadable {
  if cell.is_empty() { return Unreadable { reason: "{field.label} is blank" } }
  Unreadable { reason: "{field.label} is “{cell}”, which isn't {wanted}" }
}

// The rows of one hole. A table that names no holes is all about that one.
pub fn Table.rows_of<T: Copy>(self, hole: Str) -> List<T> {
  // If the table names its holes, each gets just the rows that name it, so no row counts in two.
  claim @names_no_hole()
    or identical(
      result,
      @entries.filter(entry => names.key(entry.hole) == names.key(hole)).map(entry => entry.value),
    )

  own = @by_hole.get(if @names_no_hole() { "" } else { names.key(hole) }) else return []
  own.map(entry => entry.value)
}

// The first entry of each hole that's named.
pub fn Table.first_entries<T: Copy>(self) -> List<Entry<T>> {
  if @names_no_hole() { [] } else { @by_hole.map((_, own) => own[0]) }
}

// Each hole that's named, as it's first written here.
pub fn Table.holes<T: Copy>(self) -> List<Text> { @first_entries().map(entry => entry.hole) }

// Either every entry names its hole or none does, since `Sheet.add` leaves out a blank name.
pub fn Table.names_no_hole(self) -> Bool { @by_hole.has("") }

// Decides which of a pasted table's records are rows, and says why each of the others is left out.
import unicode
import ../rules/names
import ../rules/span { Depth, Span }
import ./cells
import ./headings { Field }
import ./records { Record }

// Something that was left out. `hole` is empty if it isn't known which hole it's about.
pub data Problem { line: Size, hole: Text = "", text: Text }

// Why a row can't be used.
pub data Unreadable { reason: Text }

// `hole` is empty if the table has no column for it.
pub data Row { line: Size, hole: Text, cells: List<Text> }

pub data Sheet {
  headings: List<Text> = [],
  heading_line: Size = 1,
  columns: Map<Field, Size> = Map(),
  rows: List<Row> = [],
  problems: List<Problem> = [],
}

pub data Entry<T> { hole: Text, value: T }

// What was read from a sheet. `by_hole` has the entries again, by their holes' keys. `used` and
// `ignored` are the headings of its columns.
pub type Table<T: Copy> {
  pub readonly entries: List<Entry<T>>,
  by_hole: Map<Text, List<Entry<T>>>,
  pub problems: List<Problem>,
  pub used: List<Text>,
  pub ignored: List<Text>,
}
  claim every entry in @entries { @by_hole.has(names.key(entry.hole)) }
  claim every key, own in @by_hole {
    identical(own, @entries.filter(entry => names.key(entry.hole) == key))
  }

// Every reason to leave a row out.
type Flaw =
  | runs_on
  | below_other_headings(line: Size)
  | other_headings
  | ditto_marks
  | extra_cells
  | no_hole
  | unreadable(reason: Text)

// What becomes of a record below the first. One that only repeats the headings is skipped.
type Verdict = keep | skip | leave_out(Flaw)

// If one of the `needed` columns is missing, the sheet has no rows, and a problem says why. The
// first two of them have to be columns of numbers, so that a later row of headings stands out.
pub fn open(text: Str, needed: [Field]) -> Sheet {
  split = records.split(text) catch error {
    return refused(error.line, "The table can't be read, because {error.kind.message()}.")
  }

  problems = split.run_ons.map(line => left_out(line, "", :runs_on))
  first = split.records.first() else return Sheet { problems }
  if first.has_ditto_marks {
    return refused(first.line, "The table can't be read, because its headings have ditto marks.")
  }

  var sheet = Sheet { headings: first.cells, heading_line: first.line, problems }
  for field in [Field.hole] + needed {
    if headings.find(field, first.cells) is some(column) { sheet.columns[field] = column }
  }

  missing = needed.filter(field => not sheet.columns.has(field)).map(field => field.label)
  if not missing.is_empty() {
    return refused(
      first.line,
      "The first row has to be headings, and there's none for {missing.join(" or ")}.",
    )
  }

  var changed_at: Size? = none
  for record in split.records[1..] {
    row = Row { line: record.line, hole: sheet.hole_in(record), cells: record.cells }
    match sheet.judge(row, record.has_ditto_marks, needed, changed_at) {
      :keep => sheet.rows.push(row)
      :skip => {}
      :leave_out(flaw) => {
        if flaw is :other_headings { changed_at = row.line }
        sheet.problems.push(left_out(row.line, row.hole, flaw))
      }
    }
  }

  sheet
}

// A row gets only the first of these reasons that fits it. One that's kept may still turn out to be
// `:unreadable`, in `Sheet.read`.
fn Sheet.judge(
  self,
  row: Row,
  has_ditto_marks: Bool,
  needed: [Field],
  changed_at: Size?,
) -> Verdict {
  if changed_at is some(line) { return :leave_out(:below_other_headings(line)) }
  if @is_headings(row, needed) {
    return if row.cells == @headings { :skip } else { :leave_out(:other_headings) }
  }

  if has_ditto_marks { return :leave_out(:ditto_marks) }
  if row.cells.find_last_where(cell => not cell.is_empty()) is some(last)
      and last >= @headings.size {
    return :leave_out(:extra_cells)
  }

  if row.hole.is_empty() and @columns.has(:hole) { :leave_out(:no_hole) } else { :keep }
}

fn left_out(line: Size, hole: Str, flaw: Flaw) -> Problem {
  reason: Text = match flaw {
    :runs_on => return Problem {
      line,
      text: "A quote here runs on over other rows, so they're left out. Take out any ditto marks.",
    }
    :below_other_headings(changed_at) => "The headings changed at line {changed_at}"
    :other_headings => "These headings aren't the first row's"
    :ditto_marks => "It seems to have ditto marks"
    :extra_cells => "It has more cells than there are headings"
    :no_hole => "It doesn't name its hole"
    :unreadable(why) => why
  }

  // Under other headings, the column of holes may hold anything.
  is_in_doubt = flaw is :other_headings | :below_other_headings(_)
  Problem {
    line,
    hole: if is_in_doubt { "" } else { hole },
    text: "{reason}, so the row is left out.",
  }
}

fn Sheet.hole_in(self, record: Record) -> Text {
  record.cells.get(@columns.get(:hole) else return "") else ""
}

// Batches that are pasted one under another each bring their own headings, which the page may not
// know. A row of units or of blanks, such as `m,m` or `NULL,NULL`, has the same word twice.
fn Sheet.is_headings(self, row: Row, needed: [Field]) -> Bool {
  if needed is [first, second, ..] and are_different_words(@cell(row, first), @cell(row, second)) {
    return true
  }

  row.cells.all(cell => cells.number(cell) is none)
    and needed.all(field => headings.find(field, row.cells) is not none)
}

fn are_different_words(a: Str, b: Str) -> Bool {
  begins_with_letter(a) and begins_with_letter(b) and not a.equals_no_case_ascii(b)
}

fn begins_with_letter(cell: Str) -> Bool { cell.first_chars(1).chars.any(unicode.is_letter) }

pub fn refused(line: Size, text: Str) -> Sheet { Sheet { problems: [Problem { line, text }] } }

// `more_columns` are those that `read_row` uses besides the sheet's own.
pub fn Sheet.read<T: Copy>(
  self,
  read_row: fn(Row) -> T fails Unreadable,
  more_columns: [Size] = [],
) -> Table<T> {
  var entries = List<Entry<T>>(), problems = @problems, used = List<Text>(), ignored = List<Text>()
  for row in @rows {
    value = read_row(row) catch unreadable {
      problems.push(left_out(row.line, row.hole, :unreadable(unreadable.reason)))
      continue
    }

    entries.push(Entry { hole: row.hole, value })
  }

  for column, heading in @headings {
    if more_columns.has(column) or @columns.any((_, own) => own == column) {
      used.push(heading)
    } else if not heading.is_empty() {
      ignored.push(heading)
    }
  }

  by_hole = entries.group_by(entry => names.key(entry.hole))
  Table { entries, by_hole, problems, used, ignored }
}

// A row may leave off its last cells, which are then blank.
pub fn Row.cell(self, column: Size) -> Str {
  if column < @cells.size { @cells[column] } else { "" }
}

pub fn Sheet.cell(self, row: Row, field: Field) -> Text {
  row.cell(@columns.get(field) else return "")
}

pub fn Sheet.depth(self, row: Row, field: Field) -> Depth {
  cell = @cell(row, field)
  cells.depth(cell) else fail bad_cell(field, cell, "a depth from 0 to 15,000 m")
}

pub fn Sheet.number(self, row: Row, field: Field, low: Int, high: Int) -> F64 {
  cell = @cell(row, field)
  if cells.number(cell) is some(value) and F64(low) <= value <= F64(high) { return value }
  fail bad_cell(field, cell, "a number from {low.with_commas()} to {high.with_commas()}")
}

pub fn Sheet.span(self, row: Row) -> Span {
  (from, to) = (@depth(row, :from), @depth(row, :to))
  if to <= from { fail Unreadable { reason: "To isn't deeper than From" } }
  Span { from, to }
}

fn bad_cell(field: Field, cell: Str, wanted: Str) -> Unreadable {
  if cell.is_empty() { return Unreadable { reason: "{field.label} is blank" } }
  Unreadable { reason: "{field.label} is “{cell}”, which isn't {wanted}" }
}

// The rows of one hole. A table that names no holes is all about that one.
pub fn Table.rows_of<T: Copy>(self, hole: Str) -> List<T> {
  // If the table names its holes, each gets just the rows that name it, so no row counts in two.
  claim @names_no_hole()
    or identical(
      result,
      @entries.filter(entry => names.key(entry.hole) == names.key(hole)).map(entry => entry.value),
    )

  own = @by_hole.get(if @names_no_hole() { "" } else { names.key(hole) }) else return []
  own.map(entry => entry.value)
}

// The first entry of each hole that's named.
pub fn Table.first_entries<T: Copy>(self) -> List<Entry<T>> {
  if @names_no_hole() { [] } else { @by_hole.map((_, own) => own[0]) }
}

// Each hole that's named, as it's first written here.
pub fn Table.holes<T: Copy>(self) -> List<Text> { @first_entries().map(entry => entry.hole) }

// Either every entry names its hole or none does, since `Sheet.judge` leaves out a blank name.
pub fn Table.names_no_hole(self) -> Bool { @by_hole.has("") }

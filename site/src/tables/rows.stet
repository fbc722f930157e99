// Reads a row's cells as what their headings say they are.
import unicode
import ../rules/span { Depth, Span }
import ./cells
import ./headings { Field }

// All the rows of a table share their `columns`, which say where each field is.
pub data Row { line: Size, cells: List<Text>, columns: Frozen<Map<Field, Size>> }

// Why a row's cells can't be used.
pub data Unreadable { reason: Text }

// A row may leave off its last cells, which are then blank.
pub fn Row.cell(self, column: Size) -> Str {
  if column < @cells.size { @cells[column] } else { "" }
}

// It's blank if the table has no column for that field.
pub fn Row.text(self, field: Field) -> Str { @cell(@columns.value.get(field) else return "") }

pub fn Row.hole(self) -> Text? {
  name = @text(:hole)
  if name.is_empty() { none } else { Text(name) }
}

pub fn Row.depth(self, field: Field) -> Depth {
  cell = @text(field)
  cells.depth(cell) else fail bad_cell(field, cell, "a depth from 0 to 15,000 m")
}

pub fn Row.number(self, field: Field, low: Int, high: Int) -> F64 {
  cell = @text(field)
  if cells.number(cell) is some(value) and F64(low) <= value <= F64(high) { return value }
  fail bad_cell(field, cell, "a number from {low.with_commas()} to {high.with_commas()}")
}

pub fn Row.span(self) -> Span {
  (from, to) = (@depth(:from), @depth(:to))
  if to <= from { fail Unreadable { reason: "To isn't deeper than From" } }
  Span { from, to }
}

fn bad_cell(field: Field, cell: Str, wanted: Str) -> Unreadable {
  if cell.is_empty() { return Unreadable { reason: "{field.label} is blank" } }
  Unreadable { reason: "{field.label} is “{cell}”, which isn't {wanted}" }
}

// Batches that are pasted one under another each bring their own headings, which the page may not
// know. A row of units or of blanks, such as `m,m` or `NULL,NULL`, has the same word twice.
pub fn Row.is_headings(self, needed: [Field]) -> Bool {
  if needed is [first, second, ..] and are_different_words(@text(first), @text(second)) {
    return true
  }

  @cells.all(cell => cells.number(cell) is none)
    and needed.all(field => headings.find(field, @cells) is not none)
}

fn are_different_words(a: Str, b: Str) -> Bool {
  begins_with_letter(a) and begins_with_letter(b) and not a.equals_no_case_ascii(b)
}

fn begins_with_letter(cell: Str) -> Bool { cell.first_chars(1).chars.any(unicode.is_letter) }

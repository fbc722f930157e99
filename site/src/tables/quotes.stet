// Tells the quotes around a cell from those that a logger wrote, in a remark or as ditto marks.
import csv
import ./cells

// The text as a CSV reader can take it. Descriptions have bare quotes in them, as in `2" vein`.
pub fn repaired(text: Str, separator: csv.Separator) -> Text {
  csv.repair(with_remarks_quoted(text, separator), separator, csv.Leniency { quotes: :allow_bare })
}

// Quotes each cell such as `"Bucky" quartz`, so that it's read as it's written. csv's :allow_stray
// would also take a separator between the quotes, where a ditto mark may have run cells together.
fn with_remarks_quoted(text: Str, separator: csv.Separator) -> Text {
  if not text.has('"') { return text }

  ends = ascii_set_where(c => c == separator or c is '\r' | '\n')
  var quoted = "", rest = text.trim_prefix("\u{feff}"), is_in_quotes = false
  loop {
    (piece, after) = rest.cut_in(ends)
    if not is_in_quotes and has_text_after_quotes(piece) {
      quoted.add("\"{piece.replace("\"", "\"\"")}\"")
    } else {
      quoted.add(piece)
      if (is_in_quotes or piece.starts_with("\"")) and piece.count("\"") % 2 == 1 {
        is_in_quotes = not is_in_quotes
      }
    }

    next = after else return quoted
    quoted.add(rest[piece.size..=piece.size])
    rest = next
  }
}

// A doubled quote doesn't close a pair.
fn has_text_after_quotes(cell: Str) -> Bool {
  opened = (cell.strip_prefix("\"") else return false).replace("\"\"", "")
  opened.find('"') is some(closed_at) and closed_at + 1 < opened.size
}

// A reader takes two ditto marks for the quotes around one cell, which has all that's between them.
pub type DittoMarks = within_row | across_rows

// `width` is the number of headings, once they've been read.
pub fn ditto_marks_in(row: [Text], separator: csv.Separator, width: Size?) -> DittoMarks? {
  if row.any(cell => holds_a_row(cell, separator, width)) { return :across_rows }
  if row.any(cell => is_between_ditto_marks(cell, separator)) { :within_row } else { none }
}

// Every row has two numbers or more. A description may list numbers too, but has spaces after its
// commas.
fn holds_a_row(cell: Str, separator: csv.Separator, width: Size?) -> Bool {
  if not cell.has('\n') { return false }
  if is_between_ditto_marks(cell, separator) { return true }

  // Marks in the first or last column have a line break on one side, and a row's cells between.
  if width is some(count)
      and cell.split(separator).list().size >= count
      and is_between_ditto_marks(cell.replace("\n", "{Char(separator)}"), separator) {
    return true
  }

  parts = cell.replace(", ", " ").lines().flat_map(line => line.split(separator).list())
  parts.count(part => cells.number(cells.without_thousands_marks(part)) is not none) >= 2
}

// Each mark has a cell to itself, so what's between two of them begins and ends with a separator.
fn is_between_ditto_marks(cell: Str, separator: csv.Separator) -> Bool {
  if not cell.has(separator) { return false }
  spaced = cell.replace("\u{a0}", " ")
  bare = spaced.trim_chars(ascii_set(" "))
  bare[0] == separator and bare[bare.size - 1] == separator
}

// A row with marks `:within_row`, with its hole and depths under their own headings again.
pub fn with_marks_put_back(row: [Text], separator: csv.Separator) -> List<Text> {
  row.flat_map(cell => if is_between_ditto_marks(cell, separator) {
    "\"{cell}\"".split(separator).map(part => Text(part))
  } else {
    [cell]
  })
}

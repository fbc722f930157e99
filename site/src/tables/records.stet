// Splits pasted text into records of cells, before anything is known about its columns.
import csv
import unicode
import ./cells
import ./quotes

pub data Record { line: Size, cells: List<Text>, has_ditto_marks: Bool }

// Where a quote runs on over other rows, there's no record, and `run_ons` has its line instead.
pub data Split { records: List<Record> = [], run_ons: List<Size> = [] }

// Blank rows are passed over.
pub fn split(text: Str) -> Split {
  separator = separator_of(text)
  repaired = quotes.repaired(text, separator)
  var reader = csv.reader(repaired, separator), found = Split {}
  while reader.next() {
    marks = quotes.ditto_marks_in(reader.row, separator, found.records.first()?.cells.size)
    row = match marks {
      none => tidied(reader.row, separator)
      some(:within_row) => tidied(quotes.with_marks_put_back(reader.row, separator), separator)
      some(:across_rows) => {
        found.run_ons.push(reader.line)
        continue
      }
    }

    if row.any(cell => not cell.is_empty()) {
      found.records.push(Record {
        line: reader.line,
        cells: row,
        has_ditto_marks: marks is not none,
      })
    }
  }

  found
}

// The punctuation in remarks of several lines can outvote the real separator, so the headings have
// the first say.
fn separator_of(text: Str) -> csv.Separator {
  (first_line, _) = text.trim().cut('\n')
  candidates: List<csv.Separator> = ['\t', ',', ';', '|']
  if candidates.filter(it => first_line.has(it)) is [only] {
    only
  } else {
    csv.guess_separator(text)
  }
}

// Where semicolons separate the cells, a comma is likely to be a decimal mark.
fn tidied(row: [Text], separator: csv.Separator) -> List<Text> {
  row.map(cell => if separator == ';' {
    Text(unicode.trim(cell))
  } else {
    cells.without_thousands_marks(unicode.trim(cell))
  })
}

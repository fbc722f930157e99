// Decides which of a pasted table's records are rows, and says why each of the others is left out.
import ./headings { Field }
import ./records
import ./rows { Row, Unreadable }
import ./table { Entry, Problem, Table }

pub data Sheet {
  headings: List<Text> = [],
  heading_line: Size = 1,
  columns: Map<Field, Size> = Map(),
  rows: List<Row> = [],
  problems: List<Problem> = [],
}

// Every reason to leave a row out.
type Flaw =
  | runs_on
  | below_other_headings(line: Size)
  | other_headings
  | ditto_marks
  | extra_cells
  | no_hole
  | unreadable(reason: Text)

// What becomes of a record below the first. One that only repeats the headings is skipped.
type Verdict = keep | skip | leave_out(Flaw)

// If one of the `needed` columns is missing, the sheet has no rows, and a problem says why. The
// first two of them have to be columns of numbers, so that a later row of headings stands out.
pub fn open(text: Str, needed: [Field]) -> Sheet {
  split = records.split(text) catch error {
    return refused(error.line, "The table can't be read, because {error.kind.message()}.")
  }

  problems = split.run_ons.map(line => left_out(line, none, :runs_on))
  first = split.records.first() else return Sheet { problems }
  if first.has_ditto_marks {
    return refused(first.line, "The table can't be read, because its headings have ditto marks.")
  }

  columns = headings.find_each([Field.hole] + needed, first.cells)
  missing = needed.filter(field => not columns.has(field)).map(field => field.label)
  if not missing.is_empty() {
    return refused(
      first.line,
      "The first row has to be headings, and there's none for {missing.join(" or ")}.",
    )
  }

  shared_columns = Frozen.of(columns)
  var sheet = Sheet { headings: first.cells, heading_line: first.line, columns, problems }
  var changed_at: Size? = none
  for record in split.records[1..] {
    row = Row { line: record.line, cells: record.cells, columns: shared_columns }
    match sheet.judge(row, record.has_ditto_marks, needed, changed_at) {
      :keep => sheet.rows.push(row)
      :skip => {}
      :leave_out(flaw) => {
        if flaw is :other_headings { changed_at = row.line }
        sheet.problems.push(left_out(row.line, row.hole(), flaw))
      }
    }
  }

  sheet
}

// A row gets only the first of these reasons that fits it. One that's kept may still turn out to be
// `:unreadable`, in `Sheet.read`.
fn Sheet.judge(
  self,
  row: Row,
  has_ditto_marks: Bool,
  needed: [Field],
  changed_at: Size?,
) -> Verdict {
  if changed_at is some(line) { return :leave_out(:below_other_headings(line)) }
  if row.is_headings(needed) {
    return if row.cells == @headings { :skip } else { :leave_out(:other_headings) }
  }

  if has_ditto_marks { return :leave_out(:ditto_marks) }
  if row.cells.find_last_where(cell => not cell.is_empty()) is some(last)
      and last >= @headings.size {
    return :leave_out(:extra_cells)
  }

  if row.hole() is none and @columns.has(:hole) { :leave_out(:no_hole) } else { :keep }
}

fn left_out(line: Size, hole: Text?, flaw: Flaw) -> Problem {
  reason: Text = match flaw {
    :runs_on => return Problem {
      line,
      text: "A quote here runs on over other rows, so they're left out. Take out any ditto marks.",
    }
    :below_other_headings(changed_at) => "The headings changed at line {changed_at}"
    :other_headings => "These headings aren't the first row's"
    :ditto_marks => "It seems to have ditto marks"
    :extra_cells => "It has more cells than there are headings"
    :no_hole => "It doesn't name its hole"
    :unreadable(why) => why
  }

  // Under other headings, the column of holes may hold anything.
  is_in_doubt = flaw is :other_headings | :below_other_headings(_)
  Problem {
    line,
    hole: if is_in_doubt { none } else { hole },
    text: "{reason}, so the row is left out.",
  }
}

pub fn refused(line: Size, text: Str) -> Sheet { Sheet { problems: [Problem { line, text }] } }

// `more_columns` are those that `read_row` uses besides the sheet's own.
pub fn Sheet.read<T: Copy>(
  self,
  read_row: fn(Row) -> T fails Unreadable,
  more_columns: [Size] = [],
) -> Table<T> {
  var entries = List<Entry<T>>(), problems = @problems, used = List<Text>(), ignored = List<Text>()
  for row in @rows {
    value = read_row(row) catch unreadable {
      problems.push(left_out(row.line, row.hole(), :unreadable(unreadable.reason)))
      continue
    }

    entries.push(Entry { hole: row.hole(), value })
  }

  for column, heading in @headings {
    if more_columns.has(column) or @columns.any((_, own) => own == column) {
      used.push(heading)
    } else if not heading.is_empty() {
      ignored.push(heading)
    }
  }

  Table(entries, problems, used, ignored)
}

// Reads the four tables that describe a hole.
import ../rules/lab { Reported }
import ../rules/pipeline { Element, Unit }
import ../rules/samples { Assay }
import ../rules/span { Span }
import ../rules/survey { Reading, Vector }
import ./cells
import ./headings { Field }
import ./rows { Row, Unreadable }
import ./sheet { Sheet }
import ./table { Problem, Table }

pub table Kind | label: Str {
  rocks        | "Rock log"
  assays       | "Assays"
  survey       | "Direction readings"
  collar       | "Collar"
}

// A result is none if its cell couldn't be read.
pub data AssayRow { line: Size, span: Span, results: List<Reported?> }

pub data Assays { names: List<Text>, rows: Table<AssayRow> }

// `planned` counts the rows that name a hole and give it no position. They aren't among `rows`.
pub data Collars { rows: Table<Vector>, planned: Int }

pub fn read_rocks(text: Str) -> Table<Unit> {
  sheet.open(text, [:from, :to, :rock]).read(row => {
    span = row.span()
    code = row.text(:rock)
    if code.is_empty() { fail Unreadable { reason: "Rock is blank" } }
    Unit { line: row.line, span, code }
  })
}

pub fn read_assays(text: Str) -> Assays {
  var assays = sheet.open(text, [:from, :to])
  columns = grade_columns(assays)
  if columns.is_empty() and not assays.headings.is_empty() {
    assays = sheet.refused(
      assays.heading_line,
      "There's no column of grades. Head one with its element, as in Au_ppm.",
    )
  }

  var rows = assays.read(
    row => AssayRow {
      line: row.line,
      span: row.span(),
      results: columns.map(column => cells.result(row.cell(column))),
    },
    more_columns: columns,
  )
  rows.problems.append(unreadable_results(assays, columns))
  Assays { names: distinct(columns.map(column => assays.headings[column])), rows }
}

fn grade_columns(assays: Sheet) -> List<Size> {
  var columns = List<Size>()
  for column, heading in assays.headings {
    if headings.is_grade(heading) { columns.push(column) }
  }

  columns
}

// One bad cell doesn't cost a row its other elements.
fn unreadable_results(assays: Sheet, columns: [Size]) -> List<Problem> {
  var problems = List<Problem>()
  for row in assays.rows {
    for column in columns {
      if cells.result(row.cell(column)) is not none { continue }
      text = "{assays.headings[column]} is “{row.cell(column)}”, which isn't a grade, so it counts as unsampled."
      problems.push(Problem { line: row.line, hole: row.hole(), text })
    }
  }

  problems
}

// Numbers any name that repeats, so that each element can be told apart.
fn distinct(names: [Text]) -> List<Text> {
  var taken = List<Text>()
  for name in names {
    var candidate = name, number = 1
    while taken.has(candidate) {
      number += 1
      candidate = "{name} ({number})"
    }

    taken.push(candidate)
  }

  taken
}

pub fn Assays.elements_of(self, hole: Str) -> List<Element> {
  rows = @rows.rows_of(hole)
  List.filled_by(@names.size, column => Element {
    name: @names[column],
    assays: rows.map(row => Assay {
      line: row.line,
      span: row.span,
      reported: row.results[column] else :absent,
    }),
  })
}

pub fn read_survey(text: Str) -> Table<Reading> {
  sheet.open(text, [:depth, :azimuth, :dip]).read(row => Reading {
    line: row.line,
    depth: row.depth(:depth),
    azimuth: row.number(:azimuth, 0, 360),
    dip: row.number(:dip, -90, 90),
  })
}

// No grid on Earth has coordinates beyond this many meters.
const furthest = 100_000_000

const axes: List<Field> = [:east, :north, :level]

pub fn read_collars(text: Str) -> Collars {
  whole = sheet.open(text, axes)
  placed = Sheet { ..whole, rows: whole.rows.filter(row => not is_planned(row)) }
  rows = placed.read(row => Vector {
    east: row.number(:east, -furthest, furthest),
    north: row.number(:north, -furthest, furthest),
    up: row.number(:level, -furthest, furthest),
  })

  Collars { rows, planned: whole.rows.size - placed.rows.size }
}

fn is_planned(row: Row) -> Bool {
  row.hole() is not none and axes.all(axis => row.text(axis).is_empty())
}

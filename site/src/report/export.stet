// Writes the even intervals as a table, with every element.
import csv
import ../rules/core { Tally }
import ../rules/pipeline { Recut }
import ../rules/settings { Settings }
import ../rules/span { Span }
import ../rules/survey { Course }
import ./figures
import ./hole { Hole }
import ./intervals

pub fn hole_file_name(drilled: Hole) -> Text {
  if drilled.name.is_empty() { "intervals.csv" } else { "{drilled.name}-intervals.csv" }
}

pub const program_file_name = "program-intervals.csv"

pub fn write_hole(drilled: Hole, recut: Recut, course: Course?, separator: csv.Separator) -> Text {
  var out = csv.Writer.for_people(separator)
  out.write_row(headings(drilled, needs_grid_headings([drilled])))
  write_rows(edit out, drilled, recut, course)
  out.take_text()
}

// The holes are from the same tables, so they have the same elements.
pub fn write_program(holes: [Hole], settings: Settings, separator: csv.Separator) -> Text {
  require not holes.is_empty()

  // An offset never stands under a grid heading, nor a grid position under an offset's.
  claim headings.calls.size == 1
  claim before write_rows(_, drilled, _, course) {
    last headings(_, is_grid) returned _
      and (course is none or is_grid == (drilled.collar is not none))
  }

  // If the holes have rows, each is written once, in order, and no other is.
  spec have_rows = holes.all(drilled => has_rows(drilled))
  claim if have_rows { write_rows.calls.size == holes.size }
  claim before write_rows(_, drilled, _, _) {
    if have_rows { holes.get(write_rows.calls.size)?.name == drilled.name }
  }

  var out = csv.Writer.for_people(separator)
  has_grid_headings = needs_grid_headings(holes)
  out.write_row(headings(holes[0], has_grid_headings))
  for drilled in holes {
    recut = pipeline.run(drilled.units, drilled.elements, settings) else continue
    course = if has_positions(drilled, has_grid_headings) { drilled.course(settings) } else { none }
    write_rows(edit out, drilled, recut, course)
  }

  out.take_text()
}

spec fn has_rows(drilled: Hole) -> Bool {
  not drilled.units.is_empty() or drilled.elements.any(element => not element.assays.is_empty())
}

// A collar gives a file the grid's headings, even if its hole has no readings.
fn needs_grid_headings(holes: [Hole]) -> Bool { holes.any(drilled => drilled.collar is not none) }

fn has_positions(drilled: Hole, has_grid_headings: Bool) -> Bool {
  match drilled.placing() {
    :on_grid => true
    :no_collar => not has_grid_headings
    :no_readings => false
  }
}

// The names of the holes whose positions are blank in a file of them all.
pub fn without_positions(holes: [Hole]) -> List<Text> {
  has_grid_headings = needs_grid_headings(holes)
  holes.filter_map(drilled => if has_positions(drilled, has_grid_headings) {
    none
  } else {
    some(drilled.name)
  })
}

fn write_rows(edit out: csv.Writer, drilled: Hole, recut: Recut, course: Course?) {
  for i, interval in recut.intervals.bands {
    span = interval.span
    var row: List<Text> = [
      drilled.name,
      figures.meters(span.from),
      figures.meters(span.to),
      figures.meters(span.length()),
      intervals.rocks_in(recut, span),
      figures.meters(intervals.lost_in(recut, span)),
    ]
    for profile in recut.profiles { row.append(grade_cells(profile.tallies[i], span)) }
    for depth in [intervals.middle(span), F64(span.from), F64(span.to)] {
      row.append(position_cells(course, depth))
    }

    row.push(over_range_cell(recut, span))
    out.write_row(row)
  }
}

fn headings(drilled: Hole, has_grid_headings: Bool) -> List<Text> {
  var names: List<Text> = ["HoleID", "From", "To", "Length", "Rock", "Lost_m"]
  for element in drilled.elements {
    names.append([element.name, "{element.name}_sampled_m", "{element.name}_sampled_pct"])
  }

  // With no collar the positions aren't on the grid, and mustn't be taken for ones that are.
  suffix = if has_grid_headings { "" } else { "_offset" }
  for point in ["Mid", "Top", "Base"] {
    for axis in ["East", "North", "RL"] { names.push("{point}_{axis}{suffix}") }
  }

  names + ["Over_range"]
}

// An interval that wasn't sampled has a blank for its grade.
fn grade_cells(tally: Tally, span: Span) -> List<Text> {
  claim result.size == 3 and result[0].is_empty() == (tally.sampled == 0)

  [
    tally.grade().map(grade => figures.exact_grade(grade)) else "",
    figures.meters(tally.sampled),
    figures.share(tally.sampled, span.length()),
  ]
}

fn position_cells(course: Course?, depth: F64) -> List<Text> {
  at = course?.position(depth) else return ["", "", ""]
  [at.east, at.north, at.up].map(value => figures.coordinate(value))
}

fn over_range_cell(recut: Recut, span: Span) -> Text {
  recut.profiles
    .filter(profile => intervals.has_over_range(profile, span))
    .map(profile => profile.name)
    .join(" ")
}

// Writes the even intervals as a table, with every element.
import csv
import ../rules/core { Tally }
import ../rules/pipeline { Recut }
import ../rules/span { Span }
import ../rules/survey { Course }
import ./figures
import ./hole { Hole }
import ./intervals

pub fn file_name(drilled: Hole) -> Text {
  if drilled.name.is_empty() { "intervals.csv" } else { "{drilled.name}-intervals.csv" }
}

pub fn write(drilled: Hole, recut: Recut, course: Course?, separator: csv.Separator) -> Text {
  var out = csv.Writer.for_people(separator)
  out.write_row(headings(drilled, recut))
  for i, interval in recut.intervals.bands {
    span = interval.span
    var row: List<Text> = [
      drilled.name,
      figures.meters(span.from),
      figures.meters(span.to),
      figures.meters(span.length()),
      intervals.rocks_in(recut, span),
      figures.meters(intervals.lost_in(recut, span)),
    ]
    for profile in recut.profiles { row.append(grade_cells(profile.tallies[i], span)) }
    for depth in [intervals.middle(span), F64(span.from), F64(span.to)] {
      row.append(position_cells(course, depth))
    }

    row.push(over_range_cell(recut, span))
    out.write_row(row)
  }

  out.take_text()
}

fn headings(drilled: Hole, recut: Recut) -> List<Text> {
  var names: List<Text> = ["HoleID", "From", "To", "Length", "Rock", "Lost_m"]
  for profile in recut.profiles {
    names.append([profile.name, "{profile.name}_sampled_m", "{profile.name}_sampled_pct"])
  }

  // With no collar the positions aren't on the grid, and mustn't be taken for ones that are.
  suffix = if drilled.collar is none { "_offset" } else { "" }
  for point in ["Mid", "Top", "Base"] {
    for axis in ["East", "North", "RL"] { names.push("{point}_{axis}{suffix}") }
  }

  names + ["Over_range"]
}

// An interval that wasn't sampled has a blank for its grade.
fn grade_cells(tally: Tally, span: Span) -> List<Text> {
  claim result.size == 3 and result[0].is_empty() == (tally.sampled == 0)

  [
    tally.grade().map(grade => figures.exact_grade(grade)) else "",
    figures.meters(tally.sampled),
    figures.share(tally.sampled, span.length()),
  ]
}

fn position_cells(course: Course?, depth: F64) -> List<Text> {
  at = course?.position(depth) else return ["", "", ""]
  [at.east, at.north, at.up].map(value => figures.coordinate(value))
}

fn over_range_cell(recut: Recut, span: Span) -> Text {
  recut.profiles
    .filter(profile => intervals.has_over_range(profile, span))
    .map(profile => profile.name)
    .join(" ")
}

// Writes numbers for people and for the export. Lengths and grades never pass through a float.
import ../rules/core { Grade, Sample, grade_places, grade_scale }
import ../rules/span { Span }

// Writes a count of parts, such as thousandths, rounded to `shown` decimal places.
fn decimal(parts: Int, places: Int, shown: Int) -> Text {
  require parts >= 0 and 1 <= shown <= places

  step = 10.pow(places - shown)
  rounded = (parts + step / 2) / step
  "{rounded / 10.pow(shown)}.{(rounded % 10.pow(shown)).zero_pad(shown)}"
}

pub fn meters(millimeters: Int) -> Text { decimal(millimeters, 3, 3) }

pub fn short_meters(millimeters: Int) -> Text { meters(millimeters).without_trailing_zeros() }

pub fn depths(span: Span) -> Text { "{short_meters(span.from)}–{short_meters(span.to)} m" }

pub fn exact_grade(grade: Grade) -> Text {
  decimal(grade, grade_places, grade_places).without_trailing_zeros()
}

// A trace keeps all of its digits, so that it doesn't look like nothing.
pub fn grade(value: Grade) -> Text {
  if value < grade_scale / 100 { return exact_grade(value) }
  decimal(value, grade_places, if value < 100 * grade_scale { 3 } else { 1 })
}

// About three figures, for a key.
pub fn rough_grade(value: Grade) -> Text {
  if value >= 100 * grade_scale { return "{(value + grade_scale / 2) / grade_scale}" }
  if value < grade_scale / 10 { return grade(value).without_trailing_zeros() }
  decimal(value, grade_places, 2).without_trailing_zeros()
}

// A sample's tests, in the table's order.
pub fn results(tests: [Sample]) -> Text { tests.map(sample => result_text(sample)).join(", then ") }

fn result_text(sample: Sample) -> Text {
  match sample.basis {
    :measured => exact_grade(sample.grade)
    :below_detection => "below detection"
    :over_range => ">{exact_grade(sample.grade)}"
  }
}

// Grade times length, in the grade's unit times meters.
pub fn metal(total: i128) -> Text {
  thousandths = Int((total + grade_scale / 2) / grade_scale)
  decimal(thousandths, 3, 3).with_commas()
}

// A percentage that's only 0 or 100 if it's exactly that.
pub fn share(part: Int, whole: Int) -> Text {
  require 0 <= part <= whole and whole > 0
  claim (result == "0") == (part == 0) and (result == "100") == (part == whole)

  if part == 0 { return "0" }
  if part == whole { return "100" }
  decimal(((2000 * part + whole) / (2 * whole)).clamp(1, 999), 1, 1)
}

// Adding zero turns a negative zero into a plain one.
pub fn coordinate(value: F64, places: Int = 3) -> Text {
  (value.round_to(places) + 0.0).to_fixed(places)
}

const most_names = 5

pub fn first_names(names: [Text]) -> Text {
  more = if names.size > most_names { " and {names.size - most_names} more" } else { "" }
  "{names.first_items(most_names).join(", ")}{more}"
}

expect meters(12_005) == "12.005"
expect depths(Span { from: 0, to: 100_500 }) == "0–100.5 m"
expect [0, 50, 123_450, 99_999_999].map(value => grade(value)) == ["0", "0.0005", "1.235", "1000.0"]
expect metal(250_000 * 500_000) == "1,250.000"
expect [49_999, 50_000].map(total => metal(total)) == ["0.000", "0.001"]
expect metal(i128(core.richest) * 150_000_000) == "150,000,000,000.000"

expect [0, 1, 6667, 9999, 10_000].map(part => share(part, 10_000))
  == ["0", "0.1", "66.7", "99.9", "100"]

expect coordinate(-0.0001) == "0.000"

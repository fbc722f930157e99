// Reads single cells. What can't be read for sure is refused, and never guessed at.
import ../rules/core { Grade, grade_scale }
import ../rules/lab { Limit, Reported }
import ../rules/span { Depth }

const absent_codes: List<Text> = [
  "", "-", "NS", "N/S", "NSS", "NA", "N/A", "#N/A", "IS", "I/S", "INS", "LNR", "SNR", "NR", "NULL",
  "NOT SAMPLED", "PENDING",
]

// ND isn't here, since some labs mean "not detected" by it and others "not determined".
const trace_codes: List<Text> = ["BDL", "BD", "BLD", "X", "<DL", "<LOD"]

// Databases write a missing result as -99, -999, -5555 and the like.
const highest_placeholder = -99.0

// This mine writes one as -9, so that isn't a limit of 9.
const missing_code = 9 * grade_scale

pub fn number(cell: Str) -> F64? {
  value = try cell.trim().to_float()
  if value.is_finite() { value } else { none }
}

// Reads meters, to the nearest millimeter.
pub fn depth(cell: Str) -> Depth? { Depth.of(try (try number(cell) * 1000.0).round().to_int()) }

pub fn grade(cell: Str) -> Grade? { to_grade(try number(cell)) }

fn to_grade(value: F64) -> Grade? { Grade.of(try (value * F64(grade_scale)).round().to_int()) }

pub fn limit(cell: Str) -> Limit? { Limit.of(try grade(cell)) }

pub fn result(cell: Str) -> Reported? {
  // A code for a missing result never becomes a grade, or a limit.
  claim if number(cell) is some(value) and (value == -9.0 or value <= -99.0) { result == :absent }

  if number(cell) is some(value) { return numeric_result(value) }
  code = cell.upper_ascii()
  if absent_codes.has(code) { return :absent }
  if trace_codes.has(code) { return :below(none) }
  if cell.strip_prefix("<") is some(rest) { return :below(try limit(rest)) }
  if cell.strip_prefix(">") is some(rest) { return :above(try limit(rest)) }
  none
}

fn numeric_result(value: F64) -> Reported? {
  if value <= highest_placeholder { return :absent }
  if value >= 0.0 { return :number(try to_grade(value)) }
  size = try Limit.of(try to_grade(-value))
  if size == missing_code { :absent } else { :negative(size) }
}

// A spreadsheet copies 6543210.5 as it shows it, which may be 6,543,210.5. Other text is left
// alone.
pub fn without_thousands_marks(cell: Str) -> Text {
  if not cell.has(',') { return cell }
  (whole, _) = cell.trim_start_chars(ascii_set("<>- ")).cut('.')
  groups = whole.split(',').list()
  is_grouped = groups.size > 1
    and groups.all(group => group.parse_digits(10) is not none)
    and groups[0].size <= 3
    and not groups[0].starts_with("0")
    and groups[1..].all(group => group.size == 3)
  if is_grouped { cell.replace(",", "") } else { cell }
}

expect depth("12.345") == 12_345
expect depth("1.005") == 1005
expect depth("0.30000000000000004") == 300
expect depth(each("", "-1", "12 ft", "1,5", "NaN", "inf", "1e300", "15000.001")) is none

expect result("1.25") == :number(125_000)
expect result("5E-04") == :number(50)
expect result("< 0.01") == :below(1000)
expect result("bdl") == :below(none)
expect result("-0.01") == :negative(1000)
expect result(">10") == :above(1_000_000)
expect result(each("", "ns", "LNR", "-99", "-5555")) == :absent
expect result(each("ND", "1.2.3", "<", "<0", "<-1", "1,5", "2000000")) is none

expect without_thousands_marks("6,543,210.5") == "6543210.5"
expect without_thousands_marks(">10,000") == ">10000"
expect without_thousands_marks("0,125") == "0,125"
expect without_thousands_marks("12,5") == "12,5"

test "any whole number of millimeters reads back exactly" (millimeters: Depth) {
  expect depth("{millimeters / 1000}.{(millimeters % 1000).zero_pad(3)}") == millimeters
}

type Zeros = Int where 0 <= it <= 8

test "a code for a missing result is never a grade or a limit, however it's written" (
  leading: Zeros,
  trailing: Zeros,
  power: Zeros,
) {
  code = each("9", "99", "100", "999", "5555")
  (before, after) = ("0".repeat(leading), "0".repeat(trailing))

  expect result("-{before}{code}") == :absent
  expect result("-{before}{code}.{after}0") == :absent
  expect result("-{code}.00000{after}1") == :absent
  expect result("-{code}{"0".repeat(power)}E-{power}") == :absent
  expect result("<{before}{code}") is some(:below(some(_)))
}

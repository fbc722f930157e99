// Interprets what a lab reported, which isn't always a number.
import json { Json }
import ./core { Basis, Grade }

pub type Limit = Grade where it > 0

// One cell of the assay table.
pub type Reported =
  | number(Grade)
  | below(limit: Limit?)    // Such as <0.01, or BDL, which doesn't give its limit.
  | negative(limit: Limit)  // Such as -0.01, which is how many databases write <0.01.
  | above(limit: Limit)     // Such as >10.
  | absent                  // A blank, or a code such as NS.

// What a result below the detection limit counts as.
pub table Substitute | label: Str {
  half               | "Half the limit"
  limit              | "The limit"
  zero               | "Zero"
}

// Databases disagree about what a negative number or a zero stands for.
pub data Conventions {
  substitute: Substitute = :half,
  is_negative_below_detection: Bool = true,
  is_zero_a_result: Bool = true,
}

pub Conventions is Json

pub data Finding { grade: Grade, basis: Basis }

// What a cell counts as, in README.md's terms. It's for claims, and shares nothing with
// `interpret`.
pub spec fn finding_for(
  reported: Reported,
  conventions: Conventions,
  usual_limit: Limit?,
) -> Finding? {
  if reported is :number(grade) and (grade > 0 or conventions.is_zero_a_result) {
    return Finding { grade, basis: :measured }
  }

  if reported is :above(limit) { return Finding { grade: limit, basis: :over_range } }
  limit: Limit? = match reported {
    :below(some(stated)) => stated
    :below(none) => usual_limit
    :negative(stated) if conventions.is_negative_below_detection => stated
    else => return none
  }

  match (conventions.substitute, limit) {
    (:zero, _) => Finding { grade: 0, basis: :below_detection }
    (:half, some(known)) => Finding { grade: known - known / 2, basis: :below_detection }
    (:limit, some(known)) => Finding { grade: known, basis: :below_detection }
    (_, none) => none
  }
}

// Returns none if the cell leaves its core unsampled. `usual_limit` is for a result that's below
// detection and doesn't say of what.
pub fn interpret(reported: Reported, conventions: Conventions, usual_limit: Limit?) -> Finding? {
  claim identical(result, finding_for(reported, conventions, usual_limit))
  claim if reported is :absent { result is none }
  claim if reported is :number(grade) and grade > 0 {
    result == Finding { grade, basis: :measured }
  }

  // A grade is zero only if the lab said so, or the geologist chose that for traces.
  claim if result is some(found) and found.grade == 0 {
    (reported == :number(0) and conventions.is_zero_a_result)
      or (found.basis == :below_detection and conventions.substitute == :zero)
  }

  // A trace never counts as more than its limit.
  claim if reported is :below(some(limit)) { result is some(found) and found.grade <= limit }

  match reported {
    :number(0) if not conventions.is_zero_a_result => none
    :number(grade) => Finding { grade, basis: :measured }
    :below(limit) =>
      trace_under(if limit is none { usual_limit } else { limit }, conventions.substitute)
    :negative(limit) if conventions.is_negative_below_detection =>
      trace_under(limit, conventions.substitute)
    :above(limit) => Finding { grade: limit, basis: :over_range }
    :negative(_) | :absent => none
  }
}

fn trace_under(limit: Limit?, substitute: Substitute) -> Finding? {
  grade = match substitute {
    :half => (try limit).ceil_div(2)
    :limit => try limit
    :zero => 0
  }

  Finding { grade, basis: :below_detection }
}

// The detection limit that a cell gives, if it does.
pub fn Reported.stated_limit(self, conventions: Conventions) -> Limit? {
  claim every limit: Limit {
    (result == limit)
      == (self == :below(limit)
        or (self == :negative(limit) and conventions.is_negative_below_detection))
  }

  match self {
    :below(limit) => limit
    :negative(limit) if conventions.is_negative_below_detection => limit
    else => none
  }
}

expect interpret(:below(1000), Conventions {}, 50)?.grade == 500
expect interpret(:below(1000), Conventions { substitute: :limit }, 50)?.grade == 1000
expect interpret(:below(1000), Conventions { substitute: :zero }, 50)?.grade == 0
expect interpret(:below(none), Conventions {}, 50)?.grade == 25
expect interpret(:below(none), Conventions {}, none) is none
expect interpret(:negative(1000), Conventions {}, none)?.grade == 500
expect interpret(:negative(1000), Conventions { is_negative_below_detection: false }, 50) is none
expect interpret(:number(0), Conventions {}, none)?.grade == 0
expect interpret(:number(0), Conventions { is_zero_a_result: false }, none) is none
expect interpret(:above(900), Conventions {}, none) == Finding { grade: 900, basis: :over_range }

// Gets from one element's column of the assay table to the grade of each millimeter of core.
import ./core { Basis, Core, Grade, Sample }
import ./lab { Conventions, Finding, Limit, Reported }
import ./overlay { Layer, Precedence }
import ./rock { Rock }
import ./span { Span }
import ./strip { Band, Strip }

pub data Assay { line: Size, span: Span, reported: Reported }

// Which result counts when rows have exactly the same depths.
pub table Retests | label: Str {
  latest          | "Use the latest"
  first           | "Use the first"
  average         | "Use the average"
}

// A sample for each row that has a result. A blank in a retest so leaves the earlier result alone.
pub fn interpret_all(
  assays: [Assay],
  conventions: Conventions,
  usual_limit: Limit?,
) -> List<Sample> {
  claim are_results_of(result, assays, conventions, usual_limit)

  var samples = List<Sample>()
  for assay in assays {
    found = lab.interpret(assay.reported, conventions, usual_limit) else continue
    samples.push(Sample {
      span: assay.span,
      grade: found.grade,
      basis: found.basis,
      lines: [assay.line],
    })
  }

  samples
}

// There's a test for each row that has a result, in the table's order, and no other.
pub spec fn are_results_of(
  tests: [Sample],
  assays: [Assay],
  conventions: Conventions,
  usual_limit: Limit?,
) -> Bool {
  rows =
    assays.filter(assay => lab.finding_for(assay.reported, conventions, usual_limit) is not none)
  tests.size == rows.size
    and (every i, sample in tests { is_result_of(sample, rows[i], conventions, usual_limit) })
}

pub spec fn is_result_of(
  sample: Sample,
  assay: Assay,
  conventions: Conventions,
  usual_limit: Limit?,
) -> Bool {
  sample.span == assay.span
    and sample.lines == [assay.line]
    and lab.finding_for(assay.reported, conventions, usual_limit)
      == Finding { grade: sample.grade, basis: sample.basis }
}

// The samples that have the same depths, in the table's order.
pub fn by_depths(samples: [Sample]) -> Map<Span, List<Sample>> {
  claim every span, tests in result {
    tests.size > 0 and samples.any(sample => sample.span == span)
  }

  claim every sample in samples { result.has(sample.span) }
  claim every span, tests in result {
    identical(tests, samples.filter(sample => sample.span == span))
  }

  samples.group_by(sample => sample.span)
}

pub fn settle_retests(samples: [Sample], retests: Retests) -> List<Sample> {
  claim are_settled_from(result, samples, retests)
  claim stay_within(result, samples)

  by_depths(samples).map((_, tests) => settle(tests, retests))
}

// Settling drops no depths, and makes up no grade beyond those that were found there.
pub spec fn stay_within(settled: [Sample], tests: [Sample]) -> Bool {
  (every tested in tests { settled.any(sample => sample.span == tested.span) })
    and (every sample in settled { is_within(sample, tests) })
}

spec fn is_within(sample: Sample, tests: [Sample]) -> Bool {
  tests.any(tested => tested.span == sample.span and tested.grade <= sample.grade)
    and tests.any(tested => tested.span == sample.span and tested.grade >= sample.grade)
}

// Each pair of depths that was tested has a sample, which comes from the tests of just those
// depths.
pub spec fn are_settled_from(settled: [Sample], tests: [Sample], retests: Retests) -> Bool {
  (every tested in tests { settled.any(sample => sample.span == tested.span) })
    and (every sample in settled {
      is_chosen_from(sample, tests.filter(tested => tested.span == sample.span), retests)
    })
}

spec fn is_chosen_from(sample: Sample, tests: [Sample], retests: Retests) -> Bool {
  counted = tests.filter(tested => not is_passed_over(tested, tests))
  counted.size > 0 and match retests {
    :latest => sample == counted[counted.size - 1]
    :first => sample == counted[0]
    :average => is_mean_of(sample, counted)
  }
}

// In README.md's terms. It's for claims, and shares nothing with the code.
spec fn is_passed_over(tested: Sample, tests: [Sample]) -> Bool {
  tested.basis == :over_range
    and (tests.any(other => other.basis == :measured and other.grade >= tested.grade)
      or tests.any(other => other.basis == :over_range and other.grade > tested.grade))
}

// The mean is to the nearest step. It's over range if any of its tests was, and only a trace if all
// of them were.
spec fn is_mean_of(sample: Sample, tests: [Sample]) -> Bool {
  excess = sample.grade * tests.size - tests.sum(tested => tested.grade)
  -tests.size < 2 * excess <= tests.size
    and (sample.basis == :over_range) == tests.any(tested => tested.basis == :over_range)
    and (sample.basis == :below_detection) == tests.all(tested => tested.basis == :below_detection)
    and sample.lines == tests.flat_map(tested => tested.lines)
}

pub fn settle(tests: [Sample], retests: Retests) -> Sample {
  require tests.size > 0
  claim is_chosen_from(result, tests, retests)
  claim tests.any(tested => tested.span == result.span)

  // Ore isn't taken for waste: the richest test of all counts, if it's the one that was asked for.
  spec asked_for = if retests == :first { tests[0] } else { tests[tests.size - 1] }
  claim if retests != :average
      and tests.all(tested => tested == asked_for or tested.grade < asked_for.grade) {
    result == asked_for
  }

  claim tests.any(tested => tested.grade <= result.grade)
    and tests.any(tested => tested.grade >= result.grade)

  floor = standing_floor(tests)
  counted = tests.filter(sample => sample.basis != :over_range or sample.grade == floor)
  match retests {
    :latest => counted[counted.size - 1]
    :first => counted[0]
    :average => average(counted)
  }
}

// An over-range result is only a floor. So just the highest stands, and only until a plain number
// reaches it.
fn standing_floor(tests: [Sample]) -> Grade? {
  claim every tested in tests {
    if tested.basis == :over_range { is_passed_over(tested, tests) == (result != tested.grade) }
  }

  claim if result is some(floor) {
    tests.any(tested => tested.basis == :over_range and tested.grade == floor)
  }

  highest = try tests.filter(sample => sample.basis == :over_range).max_by(sample => sample.grade)
  is_reached = tests.any(sample => sample.basis == :measured and sample.grade >= highest.grade)
  if is_reached { none } else { highest.grade }
}

// Whether an over-range test stands beside a lower result, or the sample counts as less than the
// limit of one that was passed over. <10 is lower than >10, even where both count as 10.
pub fn is_disputed(tests: [Sample], counted: Sample) -> Bool {
  claim result == any tested in tests {
    tested.basis == :over_range
      and (counted.grade < tested.grade
        or (not is_passed_over(tested, tests)
          and tests.any(other => other.basis != :over_range and other.grade <= tested.grade)))
  }

  tests.any(sample => sample.basis == :over_range and counted.grade < sample.grade)
    or (standing_floor(tests) is some(floor)
      and tests.any(sample => sample.basis != :over_range and sample.grade <= floor))
}

fn average(tests: [Sample]) -> Sample {
  require tests.size > 0
  claim is_mean_of(result, tests) and result.span == tests[0].span
  claim tests.any(tested => tested.grade <= result.grade)
    and tests.any(tested => tested.grade >= result.grade)

  total = tests.sum(sample => sample.grade)
  basis: Basis = if tests.any(sample => sample.basis == :over_range) {
    :over_range
  } else if tests.all(sample => sample.basis == :below_detection) {
    :below_detection
  } else {
    :measured
  }

  Sample {
    span: tests[0].span,
    grade: (2 * total + tests.size) / (2 * tests.size),
    basis,
    lines: tests.flat_map(sample => sample.lines),
  }
}

// Core that was lost can't have been assayed, even if a sample's depths run across it.
pub fn lay_out(samples: [Sample], precedence: Precedence, log: Strip<Rock?>) -> Strip<Core> {
  require log.top < log.bottom
  claim result.top == log.top and result.bottom == log.bottom
  claim every band in result.bands { is_accounted_for(band, samples, log.bands) }
  claim follows_precedence(result.bands, samples, precedence)

  sampled = samples.map(sample => Layer {
    span: sample.span,
    rank: precedence.rank(sample.span, sample.line()),
    value: Core.assayed(sample),
  })

  lost = log.bands
    .filter(unit => rock.is_lost(unit.value))
    .map(unit => Layer { span: unit.span, rank: overlay.highest_rank, value: Core.lost })
  whole = Span { from: log.top, to: log.bottom }
  overlay.overlay(sampled + lost, whole).map(top => top?.value else :unsampled)
}

// A grade comes from a sample at those depths, and core is only called unsampled if there's none.
pub spec fn is_accounted_for(band: Band<Core>, samples: [Sample], log: [Band<Rock?>]) -> Bool {
  match band.value {
    :assayed(sample) => samples.has(sample)
      and sample.span.contains(band.span)
      and not rock.has_lost_core(log, band.span)
    :unsampled => (every sample in samples { not sample.span.overlaps(band.span) })
      and not rock.has_lost_core(log, band.span)
    :lost => any unit in log { rock.is_lost(unit.value) and unit.span.contains(band.span) }
  }
}

// Where samples overlap, the core has the one that the geologist's choice prefers.
pub spec fn follows_precedence(
  core: [Band<Core>],
  samples: [Sample],
  precedence: Precedence,
) -> Bool {
  every band in core {
    every other in samples {
      if band.value is :assayed(shown) and other.span.overlaps(band.span) {
        not precedence.prefers(other.span, other.line(), shown.span, shown.line())
      }
    }
  }
}

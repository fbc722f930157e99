// Gets from one element's column of the assay table to the grade of each millimeter of core.
import ./core { Core, Grade, Sample }
import ./lab { Conventions, Limit, Reported }
import ./overlay { Layer, Precedence }
import ./rock { Rock }
import ./span { Span }
import ./strip { Band, Strip }

pub data Assay { line: Size, span: Span, reported: Reported }

// Which result counts when rows have exactly the same depths.
pub table Retests | label: Str {
  latest          | "Use the latest"
  first           | "Use the first"
  average         | "Use the average"
}

// A sample for each row that has a result. A blank in a retest so leaves the earlier result alone.
pub fn interpret_all(
  assays: [Assay],
  conventions: Conventions,
  usual_limit: Limit?,
) -> List<Sample> {
  claim every sample in result { has_result(assays, sample.span) }
  claim keeps_measured(assays, result)

  var samples = List<Sample>()
  for assay in assays {
    found = lab.interpret(assay.reported, conventions, usual_limit) else continue
    samples.push(Sample {
      span: assay.span,
      grade: found.grade,
      basis: found.basis,
      lines: [assay.line],
    })
  }

  samples
}

// The lab reported something for a row that contains `span`.
pub spec fn has_result(assays: [Assay], span: Span) -> Bool {
  any assay in assays { assay.span.contains(span) and assay.reported != :absent }
}

pub spec fn is_measured(assay: Assay) -> Bool { assay.reported is :number(grade) and grade > 0 }

spec fn keeps_measured(assays: [Assay], samples: [Sample]) -> Bool {
  every assay in assays {
    if is_measured(assay) { samples.any(sample => sample.span == assay.span) }
  }
}

// The samples that have the same depths, in the table's order.
pub fn by_depths(samples: [Sample]) -> Map<Span, List<Sample>> {
  claim every span, tests in result {
    tests.size > 0 and samples.any(sample => sample.span == span)
  }

  claim every sample in samples { result.has(sample.span) }

  var groups = Map<Span, List<Sample>>()
  for i, sample in samples {
    invariant every done in samples[..i] { groups.has(done.span) }
    invariant every span, tests in groups {
      tests.size > 0 and samples.any(other => other.span == span)
    }

    groups.get_or_insert(sample.span, []).push(sample)
  }

  groups
}

pub fn settle_retests(samples: [Sample], retests: Retests) -> List<Sample> {
  claim every settled in result { samples.any(sample => sample.span == settled.span) }
  claim every sample in samples { result.any(settled => settled.span == sample.span) }

  by_depths(samples).map((span, tests) => Sample { ..settle(tests, retests), span })
}

// An over-range result is only a floor, so it gives way to any test that has a real answer.
pub fn settle(tests: [Sample], retests: Retests) -> Sample {
  require tests.size > 0

  definite = tests.filter(sample => sample.basis != :over_range)
  if definite.is_empty() {
    return tests.max_by(sample => sample.grade) else panic("there's a test")
  }

  match retests {
    :latest => definite[definite.size - 1]
    :first => definite[0]
    :average => average(definite)
  }
}

fn average(tests: [Sample]) -> Sample {
  require tests.size > 0

  total = tests.sum(sample => sample.grade)
  is_trace = tests.all(sample => sample.basis == :below_detection)
  Sample {
    span: tests[0].span,
    grade: (2 * total + tests.size) / (2 * tests.size),
    basis: if is_trace { :below_detection } else { :measured },
    lines: tests.flat_map(sample => sample.lines),
  }
}

// Core that was lost can't have been assayed, even if a sample's depths run across it.
pub fn lay_out(
  samples: [Sample],
  precedence: Precedence,
  log: Strip<Rock?>,
  hole: Span,
) -> Strip<Core> {
  claim result.top == hole.from and result.bottom == hole.to
  claim every band in result.bands { is_accounted_for(band, samples, log.bands) }

  sampled = samples.map(sample => Layer {
    span: sample.span,
    rank: precedence.rank(sample.span, sample.lines.last() else 0),
    value: Core.assayed(sample),
  })

  lost = log.bands
    .filter(unit => rock.is_lost(unit.value))
    .map(unit => Layer { span: unit.span, rank: overlay.highest_rank, value: Core.lost })
  overlay.overlay(sampled + lost, hole).map(top => top?.value else :unsampled)
}

// A grade comes from a sample at those depths, and core is only called unsampled if there's none.
pub spec fn is_accounted_for(band: Band<Core>, samples: [Sample], log: [Band<Rock?>]) -> Bool {
  match band.value {
    :assayed(sample) => samples.has(sample)
      and sample.span.contains(band.span)
      and (every unit in log {
        not (rock.is_lost(unit.value) and unit.span.overlaps(band.span))
      })
    :unsampled => every sample in samples { not sample.span.overlaps(band.span) }
    :lost => any unit in log { rock.is_lost(unit.value) and unit.span.contains(band.span) }
  }
}

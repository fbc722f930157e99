// Sets the graded core beside the lab's rows, whatever the stages between them chose. None of this
// is built.
import ./core { Core, Grade, Sample }
import ./lab { Conventions, Limit }
import ./rock { Rock }
import ./samples { Assay, Retests }
import ./span { Span }
import ./strip { Band }

// A row of the assay table, with what its cell counts as.
pub spec data Row { span: Span, grade: Grade? }

pub spec fn rows_of(assays: [Assay], conventions: Conventions, limit: Limit?) -> [Row] {
  assays.map(assay => Row {
    span: assay.span,
    grade: lab.finding_for(assay.reported, conventions, limit)?.grade,
  })
}

// Core only has a grade where a row has a result, and never where it was lost. Nor is a result
// ever passed over as unsampled.
pub spec fn is_as_reported(core: [Band<Core>], rows: [Row], log: [Band<Rock?>]) -> Bool {
  opaque

  every band in core { agrees_with_rows(band, rows, log) }
}

spec fn agrees_with_rows(band: Band<Core>, rows: [Row], log: [Band<Rock?>]) -> Bool {
  match band.value {
    :assayed(sample) => sample.span.contains(band.span)
      and is_within_its_rows(sample, rows)
      and not rock.has_lost_core(log, band.span)
    :unsampled => rows.all(row => row.grade is none or not row.span.overlaps(band.span))
    :lost => log.any(unit => rock.is_lost(unit.value) and unit.span.contains(band.span))
  }
}

// A sample is no poorer than its poorest result, and no richer than its richest.
spec fn is_within_its_rows(sample: Sample, rows: [Row]) -> Bool {
  rows.any(row => row.span == sample.span and row.grade is some(low) and low <= sample.grade)
    and rows.any(
      row => row.span == sample.span and row.grade is some(high) and sample.grade <= high
    )
}

// The tests are the rows that have a result.
pub spec fn are_tests_of(tests: [Sample], rows: [Row]) -> Bool {
  tests.all(tested => rows.any(row => row.span == tested.span and row.grade == tested.grade))
    and rows.all(row => row.grade is none or tests.any(tested => tested.span == row.span))
}

pub proof fn results_are_tests(
  tests: [Sample],
  assays: [Assay],
  conventions: Conventions,
  limit: Limit?,
) {
  require samples.are_results_of(tests, assays, conventions, limit)
  claim are_tests_of(tests, rows_of(assays, conventions, limit))
}

pub proof fn core_is_as_reported(
  core: [Band<Core>],
  settled: [Sample],
  tests: [Sample],
  rows: [Row],
  log: [Band<Rock?>],
) {
  require are_tests_of(tests, rows) and samples.stay_within(settled, tests)
  require every band in core { samples.is_accounted_for(band, settled, log) }
  claim is_as_reported(core, rows, log)
}

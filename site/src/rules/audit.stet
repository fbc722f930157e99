// Sets the graded core beside the lab's rows, whatever the stages between them chose. This file has
// only proofs, so nothing in it runs on the page.
import ./composite
import ./core { Core, Grade, Sample }
import ./lab { Conventions, Limit }
import ./losses
import ./rock { Rock }
import ./samples { Assay, Retests }
import ./span { Span }
import ./strip { Band, Strip }

// A row of the assay table, with what its cell counts as.
pub spec data Row { span: Span, grade: Grade? }

pub spec fn rows_of(assays: [Assay], conventions: Conventions, limit: Limit?) -> [Row] {
  assays.map(assay => Row {
    span: assay.span,
    grade: lab.finding_for(assay.reported, conventions, limit)?.grade,
  })
}

// Core only has a grade where a row has a result, and never where it was lost. Nor is a result
// ever passed over as unsampled.
pub spec fn is_as_reported(core: [Band<Core>], rows: [Row], log: [Band<Rock?>]) -> Bool {
  opaque

  every band in core { agrees_with_rows(band, rows, log) }
}

spec fn agrees_with_rows(band: Band<Core>, rows: [Row], log: [Band<Rock?>]) -> Bool {
  match band.value {
    :assayed(sample) => sample.span.contains(band.span)
      and is_within_its_rows(sample, rows)
      and not rock.has_lost_core(log, band.span)
    :unsampled => rows.all(row => row.grade is none or not row.span.overlaps(band.span))
    :lost => log.any(unit => rock.is_lost(unit.value) and unit.span.contains(band.span))
  }
}

// A sample is no poorer than its poorest result, and no richer than its richest.
spec fn is_within_its_rows(sample: Sample, rows: [Row]) -> Bool {
  rows.any(row => row.span == sample.span and row.grade is some(low) and low <= sample.grade)
    and rows.any(
      row => row.span == sample.span and row.grade is some(high) and sample.grade <= high
    )
}

// The tests are the rows that have a result.
pub spec fn are_tests_of(tests: [Sample], rows: [Row]) -> Bool {
  tests.all(tested => rows.any(row => row.span == tested.span and row.grade == tested.grade))
    and rows.all(row => row.grade is none or tests.any(tested => tested.span == row.span))
}

pub proof fn results_are_tests(
  tests: [Sample],
  assays: [Assay],
  conventions: Conventions,
  limit: Limit?,
) {
  require samples.are_results_of(tests, assays, conventions, limit)
  claim are_tests_of(tests, rows_of(assays, conventions, limit))
}

pub proof fn core_is_as_reported(
  core: [Band<Core>],
  settled: [Sample],
  tests: [Sample],
  rows: [Row],
  log: [Band<Rock?>],
) {
  require are_tests_of(tests, rows) and samples.stay_within(settled, tests)
  require every band in core { samples.is_accounted_for(band, settled, log) }
  claim is_as_reported(core, rows, log)
}

// No core was assayed twice, so there are no retests or overlaps to settle.
pub spec fn are_apart(rows: [Row]) -> Bool {
  every later in 0..rows.size {
    every earlier in 0..later {
      rows[earlier].grade is none
        or rows[later].grade is none
        or not rows[earlier].span.overlaps(rows[later].span)
    }
  }
}

// The total of grade times length that a geologist would get from the two tables by hand.
pub spec fn reported_metal(rows: [Row], log: [Band<Rock?>]) -> Int {
  rows.sum(row => metal_of(row, log))
}

spec fn metal_of(row: Row, log: [Band<Rock?>]) -> Int {
  (row.grade else 0) * (row.span.length() - rock.lost_length(log, row.span))
}

// Counts the metal that a band and a row share, first by bands and then by rows.
pub proof fn total_is_as_reported(graded: Strip<Core>, rows: [Row], log: Strip<Rock?>) {
  require graded.top == log.top and graded.bottom == log.bottom
  require every row in rows { log.top <= row.span.from and row.span.to <= log.bottom }
  require is_as_reported(graded.bands, rows, log.bands) and are_apart(rows)
  require losses.is_lost_where_logged(graded.bands, log.bands)
  claim composite.total_metal(graded.bands) == reported_metal(rows, log.bands)

  prove every band in graded.bands {
    metal_held(band) == rows.sum(row => metal_shared(band, row))
  } by {
    band_has_one_row(band, rows, log.bands)
  }

  prove every row in rows {
    metal_of(row, log.bands) == graded.bands.sum(band => metal_shared(band, row))
  } by {
    strip.shares_out(graded, row.span)
    losses.lost_core_is_as_logged(graded, log, row.span)
    row_has_its_bands(row, graded.bands)
  }

  sum_by_rows_or_columns(
    graded.bands,
    rows,
    (band, row) => metal_shared(band, row),
    band => metal_held(band),
    row => metal_of(row, log.bands),
  )
}

spec fn metal_held(band: Band<Core>) -> Int {
  if band.value is :assayed(sample) { sample.grade * band.span.length() } else { 0 }
}

spec fn metal_shared(band: Band<Core>, row: Row) -> Int {
  if band.value is :lost { 0 } else { (row.grade else 0) * band.span.shared_length(row.span) }
}

proof fn band_has_one_row(band: Band<Core>, rows: [Row], log: [Band<Rock?>]) {
  require agrees_with_rows(band, rows, log) and are_apart(rows)
  claim metal_held(band) == rows.sum(row => metal_shared(band, row))

  if band.value is :assayed(sample) {
    own = rows.find_where(row => row.span == sample.span and row.grade is not none) else 0
    prove rows[own].span == sample.span and rows[own].grade == sample.grade
    sum_differs_at(rows, own, row => metal_shared(band, row), _ => 0)
  }
}

proof fn row_has_its_bands(row: Row, graded: [Band<Core>]) {
  claim graded.sum(band => metal_shared(band, row))
    == (row.grade else 0)
      * (graded.sum(band => band.span.shared_length(row.span)) - core.lost_in(graded, row.span))
}

// Shows that an element's lost core adds up to the rock log's, though the two are divided into
// different bands. This file has only proofs, so nothing in it runs on the page.
import ./core { Core }
import ./rock { Rock }
import ./span { Span }
import ./strip { Band, Strip }

// Counts the lost core that a band and a unit of the log share, first by bands and then by units.
pub proof fn lost_core_is_as_logged(graded: Strip<Core>, log: Strip<Rock?>, span: Span) {
  require graded.top == log.top and graded.bottom == log.bottom
  require is_lost_where_logged(graded.bands, log.bands)
  claim core.lost_in(graded.bands, span) == rock.lost_length(log.bands, span)

  prove every band in graded.bands {
    lost_part(band, span) == log.bands.sum(unit => lost_in_both(band, unit, span))
  } by {
    band_has_its_units(band, log, span)
  }

  prove every unit in log.bands {
    logged_part(unit, span) == graded.bands.sum(band => lost_in_both(band, unit, span))
  } by {
    unit_has_its_bands(unit, graded, span)
  }

  sum_by_rows_or_columns(
    graded.bands,
    log.bands,
    (band, unit) => lost_in_both(band, unit, span),
    band => lost_part(band, span),
    unit => logged_part(unit, span),
  )
}

pub spec fn is_lost_where_logged(core: [Band<Core>], log: [Band<Rock?>]) -> Bool {
  every band in core { is_lost_as_logged(band, log) }
}

spec fn is_lost_as_logged(band: Band<Core>, log: [Band<Rock?>]) -> Bool {
  every unit in log {
    if unit.span.overlaps(band.span) { rock.is_lost(unit.value) == (band.value is :lost) }
  }
}

spec fn lost_part(band: Band<Core>, span: Span) -> Int {
  if band.value is :lost { band.span.shared_length(span) } else { 0 }
}

spec fn logged_part(unit: Band<Rock?>, span: Span) -> Int {
  if rock.is_lost(unit.value) { unit.span.shared_length(span) } else { 0 }
}

spec fn lost_in_both(band: Band<Core>, unit: Band<Rock?>, span: Span) -> Int {
  if rock.is_lost(unit.value) { common_length(band.span, unit.span, span) } else { 0 }
}

// The millimeters that all three spans have.
spec fn common_length(a: Span, b: Span, c: Span) -> Int {
  max(0, min(a.to, min(b.to, c.to)) - max(a.from, max(b.from, c.from)))
}

proof fn band_has_its_units(band: Band<Core>, log: Strip<Rock?>, span: Span) {
  require log.top <= band.span.from
    and band.span.to <= log.bottom
    and is_lost_as_logged(band, log.bands)
  claim lost_part(band, span) == log.bands.sum(unit => lost_in_both(band, unit, span))

  if band.span.overlaps(span) {
    strip.shares_out(log, Span {
      from: max(band.span.from, span.from),
      to: min(band.span.to, span.to),
    })
  }
}

proof fn unit_has_its_bands(unit: Band<Rock?>, graded: Strip<Core>, span: Span) {
  require graded.top <= unit.span.from and unit.span.to <= graded.bottom
  claim logged_part(unit, span) == graded.bands.sum(band => lost_in_both(band, unit, span))

  if unit.span.overlaps(span) {
    strip.shares_out(graded, Span {
      from: max(unit.span.from, span.from),
      to: min(unit.span.to, span.to),
    })
  }
}

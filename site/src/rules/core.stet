// Weighs the grades along a stretch of core by their lengths.
import ./span { Depth, Span }
import ./strip { Band, Strip }

// A grade counts in hundred-thousandths of its column's unit, so sums of grades are exact.
pub const grade_places = 5
pub const grade_scale = 100_000

// A million parts per million is pure metal.
pub const richest = 1_000_000 * grade_scale

pub type Grade = Int where 0 <= it <= richest

// Where a sample's grade came from.
pub type Basis = measured | below_detection | over_range

// `lines` are the rows of the assay table that gave the grade. There are several for an average.
pub data Sample { span: Span, grade: Grade, basis: Basis, lines: List<Size> }

// An average stands where its last test does in the table.
pub fn Sample.line(self) -> Size { @lines.last() else 0 }

// Only assayed core has a grade, so there's no zero to count by mistake.
pub type Core = assayed(Sample) | unsampled | lost

// `sampled` and `lost` are lengths, and `metal` is the total of grade times length.
pub data Tally { sampled: Depth, lost: Depth, metal: Int } where 0 <= metal <= richest * sampled

// The millimeters within `span` that have a grade.
pub spec fn sampled_in(core: [Band<Core>], span: Span) -> Int {
  core.sum(band => if band.value is :assayed(_) { band.span.shared_length(span) } else { 0 })
}

pub spec fn lost_in(core: [Band<Core>], span: Span) -> Int {
  core.sum(band => if band.value is :lost { band.span.shared_length(span) } else { 0 })
}

// The total of grade times length within `span`.
pub spec fn metal_in(core: [Band<Core>], span: Span) -> Int {
  core.sum(band => if band.value is :assayed(sample) {
    sample.grade * band.span.shared_length(span)
  } else {
    0
  })
}

pub fn weigh(core: Strip<Core>, span: Span) -> Tally {
  claim result.sampled == sampled_in(core.bands, span)
  claim result.lost == lost_in(core.bands, span)
  claim result.metal == metal_in(core.bands, span)
  claim result.sampled + result.lost <= span.length()

  (first, end) = core.positions_in(span)
  var sampled = 0, lost = 0, metal = 0
  for i in first..end {
    invariant sampled == sampled_in(core.bands[..i], span)
      and lost == lost_in(core.bands[..i], span)
      and metal == metal_in(core.bands[..i], span)
    invariant 0 <= sampled and 0 <= lost and 0 <= metal <= richest * sampled
    invariant sampled + lost
      <= if i == first { 0 } else { min(core.bands[i - 1].span.to, span.to) - span.from }

    length = core.bands[i].span.shared_length(span)
    match core.bands[i].value {
      :assayed(sample) => {
        sampled += length
        metal += sample.grade * length
      }
      :lost => lost += length
      :unsampled => {}
    }
  }

  // The bands further down add nothing.
  prove every i in end..=core.bands.size {
    metal_in(core.bands[..i], span) == metal
      and sampled_in(core.bands[..i], span) == sampled
      and lost_in(core.bands[..i], span) == lost
  }

  Tally { sampled, lost, metal }
}

// The mean grade of the sampled core alone, rounded to the nearest step.
pub fn Tally.grade(self) -> Grade? {
  claim (result is none) == (@sampled == 0)
  claim if result is some(grade) { 2 * (grade * @sampled - @metal).abs() <= @sampled }

  if @sampled == 0 { return none }
  (2 * @metal + @sampled) / (2 * @sampled)
}

// Core that has no assay can't dilute a grade, or enrich it.
pub proof fn grade_is_within_its_samples(core: [Band<Core>], span: Span, low: Grade, high: Grade) {
  require every band in core {
    if band.span.overlaps(span) and band.value is :assayed(sample) { low <= sample.grade <= high }
  }

  claim low * sampled_in(core, span) <= metal_in(core, span) <= high * sampled_in(core, span)
}

// Cutting a span in two neither makes nor loses anything.
pub proof fn parts_add_up(core: [Band<Core>], upper: Span, lower: Span, both: Span) {
  require both.from == upper.from and upper.to == lower.from and lower.to == both.to
  claim metal_in(core, upper) + metal_in(core, lower) == metal_in(core, both)
  claim sampled_in(core, upper) + sampled_in(core, lower) == sampled_in(core, both)
}

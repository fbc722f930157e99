// Finds the cuts that are inside samples.
import ./core { Core, Sample }
import ./rock { Zone }
import ./span { Depth, Span }
import ./strip { Band, Strip }

// The sample that a depth is inside, with a stretch around that depth where it gives the grade.
fn sample_across(core: Strip<Core>, depth: Depth) -> Band<Sample>? {
  if depth <= core.top or depth >= core.bottom { return none }
  (first, end) = core.positions_in(Span { from: depth - 1, to: depth + 1 })
  (upper, lower) = (core.bands[first], core.bands[end - 1])
  :assayed(sample) = upper.value else return none
  if lower.value != upper.value { return none }
  Band { span: Span { from: upper.span.from, to: lower.span.to }, value: sample }
}

// The samples that have a cut inside them, by their depths. Once retests are settled, no two
// samples have the same.
pub fn split_samples(core: Strip<Core>, intervals: Strip<Zone>) -> Set<Span> {
  Set.of(intervals.bands.filter_map(interval => sample_across(core, interval.span.to)?.value.span))
}

// Finds the cuts that are inside samples, and moves them out.
import ./core { Core, Sample }
import ./cut
import ./rock { Zone }
import ./span { Depth, Span }
import ./strip { Band, Strip }

// Whether a cut may be inside a sample.
pub table Splitting | label: Str {
  allowed | "May be split"
  avoided | "Keep them whole"
}

// The sample that a depth is inside, with a stretch around that depth where it gives the grade.
fn sample_across(core: Strip<Core>, depth: Depth) -> Band<Sample>? {
  if depth <= core.top or depth >= core.bottom { return none }
  (first, end) = core.positions_in(Span { from: depth - 1, to: depth + 1 })
  (upper, lower) = (core.bands[first], core.bands[end - 1])
  :assayed(sample) = upper.value else return none
  if lower.value != upper.value { return none }
  Band { span: Span { from: upper.span.from, to: lower.span.to }, value: sample }
}

// The samples that have a cut inside them, by their depths. Once retests are settled, no two
// samples have the same.
pub fn split_samples(core: Strip<Core>, intervals: Strip<Zone>) -> Set<Span> {
  Set.of(intervals.bands.filter_map(interval => sample_across(core, interval.span.to)?.value.span))
}

// `even` has the cuts as they were first worked out, and there's a core for each element. The ends
// of the zones stay, even inside a sample, since no interval may cross a protected boundary.
pub fn keep_whole(even: Strip<Zone>, zones: Strip<Zone>, cores: [Strip<Core>]) -> Strip<Zone> {
  boundaries = Set.of(zones.bands.map(zone => zone.span.to))
  cuts = even.bands.map(interval => interval.span.to).filter(depth => not boundaries.has(depth))
  cut.cut_at(zones, moved(cuts, cores))
}

fn moved(cuts: [Depth], cores: [Strip<Core>]) -> List<Depth> {
  // If the elements' samples are staggered, the nearest clear depths may be a whole hole apart. So
  // they're only looked for once, however many cuts lie between them.
  var landings = List<Depth>(), above: Depth = 0, below: Depth = 0
  for depth in cuts {
    if not (above < depth < below) {
      (above, below) = (clear_above(depth, cores), clear_below(depth, cores))
    }

    landings.push(if depth - above <= below - depth { above } else { below })
  }

  landings
}

// The first depth that's inside no sample, going up from `start`.
fn clear_above(start: Depth, cores: [Strip<Core>]) -> Depth {
  var depth = start
  while stretch_across(cores, depth) is some(stretch) { depth = stretch.from }

  depth
}

fn clear_below(start: Depth, cores: [Strip<Core>]) -> Depth {
  var depth = start
  while stretch_across(cores, depth) is some(stretch) { depth = stretch.to }

  depth
}

// A stretch around a depth that's all one sample's, for any of the elements.
fn stretch_across(cores: [Strip<Core>], depth: Depth) -> Span? {
  for core in cores {
    if sample_across(core, depth) is some(band) { return band.span }
  }

  none
}

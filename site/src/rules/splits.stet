// Finds the cuts that are inside samples, and moves them out.
import ./core { Core }
import ./cut
import ./rock { Zone }
import ./span { Depth, Span }
import ./strip { Band, Strip }

// Whether a cut may be inside a sample.
pub table Splitting | label: Str {
  allowed           | "May be split"
  avoided           | "Keep them whole"
}

// Whether the core on both sides of a depth takes its grade from the sample at `own`. It's for
// claims, and shares nothing with the code.
spec fn is_inside(core: [Band<Core>], depth: Int, own: Span) -> Bool {
  has_grade_from(core, depth - 1, own) and has_grade_from(core, depth, own)
}

spec fn has_grade_from(core: [Band<Core>], depth: Int, own: Span) -> Bool {
  any band in core {
    band.span.has(depth) and band.value is :assayed(sample) and sample.span == own
  }
}

// Whether a depth is inside no sample of any element.
spec fn is_clear(cores: [Strip<Core>], depth: Int) -> Bool {
  every core in cores {
    every own: Span { not is_inside(core.bands, depth, own) }
  }
}

spec fn is_nearest_clear(landing: Int, start: Int, cores: [Strip<Core>]) -> Bool {
  is_clear(cores, landing)
    and (every other: Int {
      is_nearer = (other - start).abs() < (landing - start).abs()
      wins_tie = (other - start).abs() == (landing - start).abs() and other < landing
      if is_nearer or wins_tie { not is_clear(cores, other) }
    })
}

spec fn has_cut_at(bands: [Band<Zone>], depth: Int) -> Bool {
  any band in bands { band.span.to == depth }
}

// Whether the sample at `own` gives its grade to some core in both of two intervals.
spec fn feeds_both(core: [Band<Core>], own: Span, upper: Span, lower: Span) -> Bool {
  upper.to <= lower.from and feeds(core, own, upper) and feeds(core, own, lower)
}

spec fn feeds(core: [Band<Core>], own: Span, interval: Span) -> Bool {
  any band in core {
    band.span.overlaps(interval) and band.value is :assayed(sample) and sample.span == own
  }
}

// What keeping samples whole is for, whatever counts as being inside one.
pub spec fn feeds_two_only_across_zones(
  intervals: [Band<Zone>],
  zones: [Band<Zone>],
  cores: [Strip<Core>],
) -> Bool {
  every core in cores {
    every own: Span {
      every upper in intervals {
        if intervals.any(lower => feeds_both(core.bands, own, upper.span, lower.span)) {
          has_cut_at(zones, upper.span.to)
        }
      }
    }
  }
}

// The depths of the sample that a depth is inside, over a stretch where that sample gives the
// grade. Once retests are settled, no two samples have the same depths.
fn sample_across(core: Strip<Core>, depth: Depth) -> Band<Span>? {
  claim every own: Span { is_inside(core.bands, depth, own) == (result?.value == own) }
  claim if result is some(found) {
    core.top <= found.span.from < depth < found.span.to <= core.bottom
      and (every at in found.span.from..found.span.to {
        has_grade_from(core.bands, at, found.value)
      })
  }

  if depth <= core.top or depth >= core.bottom { return none }
  (first, end) = core.positions_in(Span { from: depth - 1, to: depth + 1 })
  (upper, lower) = (core.bands[first], core.bands[end - 1])
  :assayed(sample) = upper.value else return none
  :assayed(other) = lower.value else return none
  if other.span != sample.span { return none }
  Band { span: Span { from: upper.span.from, to: lower.span.to }, value: sample.span }
}

// The samples that have a cut inside them, by their depths.
pub fn split_samples(core: Strip<Core>, intervals: Strip<Zone>) -> Set<Span> {
  claim every own: Span {
    result.has(own)
      == any interval in intervals.bands { is_inside(core.bands, interval.span.to, own) }
  }

  // No sample feeds two intervals without being counted.
  claim every own: Span {
    every upper in intervals.bands {
      if intervals.bands.any(lower => feeds_both(core.bands, own, upper.span, lower.span)) {
        result.has(own)
      }
    }
  }

  Set.of(intervals.bands.filter_map(interval => sample_across(core, interval.span.to)?.value))
}

// `even` has the cuts as they were first worked out, and there's a core for each element. The ends
// of the zones stay, even inside a sample, since no interval may cross a protected boundary.
pub fn keep_whole(even: Strip<Zone>, zones: Strip<Zone>, cores: [Strip<Core>]) -> Strip<Zone> {
  proved require even.top == zones.top and even.bottom == zones.bottom
  proved require every core in cores { core.top == zones.top and core.bottom == zones.bottom }
  claim result.top == zones.top and result.bottom == zones.bottom
  claim every piece in result.bands {
    any zone in zones.bands { zone.span.contains(piece.span) and zone.value == piece.value }
  }

  claim is_moved_as_asked(result, even.bands, zones.bands, cores)
  claim spares_samples_and_clear_cuts(result.bands, even.bands, zones.bands, cores)
  claim feeds_two_only_across_zones(result.bands, zones.bands, cores)

  boundaries = Set.of(zones.bands.map(zone => zone.span.to))
  cuts = even.bands.map(interval => interval.span.to).filter(depth => not boundaries.has(depth))
  landings = moved(cuts, cores)
  pieces = cut.cut_at(zones, landings)

  // The proof follows each even cut to its landing, and each landing to the end of a piece.
  prove every depth: Depth { boundaries.has(depth) == has_cut_at(zones.bands, depth) }
  prove is_clear(cores, zones.top) and is_clear(cores, zones.bottom)
  prove every first in even.bands {
    has_cut_at(zones.bands, first.span.to) or cuts.has(first.span.to)
  }

  prove every depth in cuts {
    has_cut_at(even.bands, depth) and not has_cut_at(zones.bands, depth)
  }

  prove every i, landing in landings {
    is_nearest_clear(landing, cuts[i], cores) and zones.top <= landing <= zones.bottom
  }

  prove every landing in landings { landing == zones.top or has_cut_at(pieces.bands, landing) } by {
    is_cut_unless_crossed(pieces, landing)
  }

  prove every zone in zones.bands { has_cut_at(pieces.bands, zone.span.to) } by {
    is_cut_unless_crossed(pieces, zone.span.to)
  }

  prove every i, depth in cuts {
    is_nearest_clear(landings[i], depth, cores)
      and (landings[i] == zones.top or has_cut_at(pieces.bands, landings[i]))
      and if is_clear(cores, depth) { landings[i] == depth }
  }

  prove every piece in pieces.bands {
    has_cut_at(zones.bands, piece.span.to) or landings.has(piece.span.to)
  }

  pieces
}

proof fn is_cut_unless_crossed(pieces: Strip<Zone>, depth: Depth) {
  require pieces.top <= depth <= pieces.bottom
  require every piece in pieces.bands { not (piece.span.from < depth < piece.span.to) }
  claim depth == pieces.top or has_cut_at(pieces.bands, depth)
}

// Apart from the zones' ends, the cuts are just the nearest clear depths to the even ones.
pub spec fn is_moved_as_asked(
  intervals: Strip<Zone>,
  even: [Band<Zone>],
  zones: [Band<Zone>],
  cores: [Strip<Core>],
) -> Bool {
  (every first in even {
    has_cut_at(zones, first.span.to)
      or is_nearest_clear(intervals.top, first.span.to, cores)
      or (any interval in intervals.bands {
        is_nearest_clear(interval.span.to, first.span.to, cores)
      })
  })
    and (every interval in intervals.bands {
      has_cut_at(zones, interval.span.to)
        or (any first in even {
          not has_cut_at(zones, first.span.to)
            and is_nearest_clear(interval.span.to, first.span.to, cores)
        })
    })
}

// Only the end of a zone splits a sample, and a cut that split none is still there.
pub spec fn spares_samples_and_clear_cuts(
  intervals: [Band<Zone>],
  even: [Band<Zone>],
  zones: [Band<Zone>],
  cores: [Strip<Core>],
) -> Bool {
  (every interval in intervals {
    is_clear(cores, interval.span.to) or has_cut_at(zones, interval.span.to)
  })
    and (every first in even {
      if is_clear(cores, first.span.to) { has_cut_at(intervals, first.span.to) }
    })
}

fn moved(cuts: [Depth], cores: [Strip<Core>]) -> List<Depth> {
  claim result.size == cuts.size
  claim every i, landing in result { is_nearest_clear(landing, cuts[i], cores) }

  // If the elements' samples are staggered, the nearest clear depths may be a whole hole apart. So
  // they're only looked for once, however many cuts lie between them.
  var landings = List<Depth>(), above: Depth = 0, below: Depth = 0
  for depth in cuts {
    invariant is_clear(cores, above) and is_clear(cores, below)
    invariant every at in above + 1..below { not is_clear(cores, at) }

    if not (above < depth < below) {
      (above, below) = (clear_above(depth, cores), clear_below(depth, cores))
    }

    landings.push(if depth - above <= below - depth { above } else { below })
  }

  landings
}

// The first depth that's inside no sample, going up from `start`.
fn clear_above(start: Depth, cores: [Strip<Core>]) -> Depth {
  claim result <= start and is_clear(cores, result)
  claim every at in result + 1..=start { not is_clear(cores, at) }

  var depth = start
  while stretch_across(cores, depth) is some(stretch) { depth = stretch.from }

  depth
}

fn clear_below(start: Depth, cores: [Strip<Core>]) -> Depth {
  claim result >= start and is_clear(cores, result)
  claim every at in start..result { not is_clear(cores, at) }

  var depth = start
  while stretch_across(cores, depth) is some(stretch) { depth = stretch.to }

  depth
}

// A stretch around a depth that's all one sample's, for any of the elements.
fn stretch_across(cores: [Strip<Core>], depth: Depth) -> Span? {
  claim (result is none) == is_clear(cores, depth)
  claim if result is some(stretch) {
    stretch.from < depth < stretch.to
      and (every at in stretch.from + 1..stretch.to { not is_clear(cores, at) })
  }

  for core in cores {
    if sample_across(core, depth) is some(band) { return band.span }
  }

  none
}

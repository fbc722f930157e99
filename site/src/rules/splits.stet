// Finds the cuts that are inside samples, and moves them out.
import ./core { Core }
import ./cut
import ./rock { Zone }
import ./span { Depth, Span }
import ./strip { Band, Strip }

// Whether a cut may be inside a sample.
pub table Splitting | label: Str {
  allowed           | "May be split"
  avoided           | "Keep them whole"
}

// Whether the sample at `own` gives its grade to some core above a depth and to some below it,
// whatever lies between. It's for claims, and shares nothing with the code.
spec fn is_inside(core: [Band<Core>], depth: Int, own: Span) -> Bool {
  core.any(band => has_grade_from(band, own) and band.span.from < depth)
    and core.any(band => has_grade_from(band, own) and depth < band.span.to)
}

spec fn has_grade_from(band: Band<Core>, own: Span) -> Bool {
  band.value is :assayed(sample) and sample.span == own
}

// Whether a depth is inside no sample of any element.
spec fn is_clear(cores: [Strip<Core>], depth: Int) -> Bool {
  every core in cores {
    every own: Span { not is_inside(core.bands, depth, own) }
  }
}

spec fn is_nearest_clear(landing: Int, start: Int, cores: [Strip<Core>]) -> Bool {
  is_clear(cores, landing)
    and (every other: Int {
      if is_preferred(other, landing, start) { not is_clear(cores, other) }
    })
}

spec fn is_preferred(other: Int, landing: Int, start: Int) -> Bool {
  is_nearer = (other - start).abs() < (landing - start).abs()
  wins_tie = (other - start).abs() == (landing - start).abs() and other < landing
  is_nearer or wins_tie
}

spec fn has_cut_at(bands: [Band<Zone>], depth: Int) -> Bool {
  any band in bands { band.span.to == depth }
}

// Whether the sample at `own` gives its grade to some core in both of two intervals.
spec fn feeds_both(core: [Band<Core>], own: Span, upper: Span, lower: Span) -> Bool {
  upper.to <= lower.from and feeds(core, own, upper) and feeds(core, own, lower)
}

spec fn feeds(core: [Band<Core>], own: Span, interval: Span) -> Bool {
  core.any(band => has_grade_from(band, own) and band.span.overlaps(interval))
}

// What keeping samples whole is for, whatever counts as being inside one.
pub spec fn feeds_two_only_across_zones(
  intervals: [Band<Zone>],
  zones: [Band<Zone>],
  cores: [Strip<Core>],
) -> Bool {
  every core in cores {
    every own: Span {
      every upper in intervals {
        if intervals.any(lower => feeds_both(core.bands, own, upper.span, lower.span)) {
          has_cut_at(zones, upper.span.to)
        }
      }
    }
  }
}

// A sample's reach runs from the top of the first core that has its grade to the base of the last.
// They're by the samples' own depths, since no two have the same once retests are settled.
fn reaches(core: Strip<Core>) -> Map<Span, Span> {
  claim every own: Span {
    every depth: Int {
      is_inside(core.bands, depth, own)
        == (result.get(own) is some(reach) and reach.surrounds(depth))
    }
  }

  var found = Map<Span, Span>()
  for done, band in core.bands {
    invariant every i in 0..done {
      if core.bands[i].value is :assayed(sample) {
        found.get(sample.span) is some(reach)
          and reach.from <= core.bands[i].span.from
          and core.bands[i].span.to <= reach.to
      }
    }

    invariant every own, reach in found {
      core.bands[..done].any(it => has_grade_from(it, own) and it.span.from == reach.from)
        and core.bands[..done].any(it => has_grade_from(it, own) and it.span.to == reach.to)
    }

    :assayed(sample) = band.value else continue
    from = found.get(sample.span)?.from else band.span.from
    found[sample.span] = Span { from, to: band.span.to }
  }

  found
}

// The samples that have a cut inside them, by their depths.
pub fn split_samples(core: Strip<Core>, intervals: Strip<Zone>) -> Set<Span> {
  claim every own: Span {
    result.has(own)
      == any interval in intervals.bands { is_inside(core.bands, interval.span.to, own) }
  }

  // No sample feeds two intervals without being counted.
  claim every own: Span {
    every upper in intervals.bands {
      if intervals.bands.any(lower => feeds_both(core.bands, own, upper.span, lower.span)) {
        result.has(own)
      }
    }
  }

  Set.of(reaches(core).filter((_, reach) => has_cut_within(intervals, reach)).keys())
}

fn has_cut_within(intervals: Strip<Zone>, reach: Span) -> Bool {
  claim result == intervals.bands.any(interval => reach.surrounds(interval.span.to))

  first = intervals.bands.partition_point(interval => interval.span.to <= reach.from)
  intervals.bands.get(first) is some(interval) and interval.span.to < reach.to
}

// `by_length` has the cuts as they were first worked out, and there's a core for each element. The
// ends of the zones stay, even inside a sample, since no interval may cross a protected boundary.
pub fn keep_whole(by_length: Strip<Zone>, zones: Strip<Zone>, cores: [Strip<Core>]) -> Strip<Zone> {
  proved require by_length.top == zones.top and by_length.bottom == zones.bottom
  proved require every core in cores { core.top == zones.top and core.bottom == zones.bottom }
  claim result.top == zones.top and result.bottom == zones.bottom
  claim every piece in result.bands {
    any zone in zones.bands { zone.span.contains(piece.span) and zone.value == piece.value }
  }

  claim is_moved_as_asked(result, by_length.bands, zones.bands, cores)
  claim spares_samples_and_clear_cuts(result.bands, by_length.bands, zones.bands, cores)
  claim feeds_two_only_across_zones(result.bands, zones.bands, cores)

  boundaries = Set.of(zones.bands.map(zone => zone.span.to))
  cuts =
    by_length.bands.map(interval => interval.span.to).filter(depth => not boundaries.has(depth))
  landings = moved(cuts, cores)
  pieces = cut.cut_at(zones, landings)

  // The proof follows each cut by length to its landing, and each landing to the end of a piece.
  prove every depth: Depth { boundaries.has(depth) == has_cut_at(zones.bands, depth) }
  prove is_clear(cores, zones.top) and is_clear(cores, zones.bottom)
  prove every first in by_length.bands {
    has_cut_at(zones.bands, first.span.to) or cuts.has(first.span.to)
  }

  prove every depth in cuts {
    has_cut_at(by_length.bands, depth) and not has_cut_at(zones.bands, depth)
  }

  prove every i, landing in landings {
    is_nearest_clear(landing, cuts[i], cores) and zones.top <= landing <= zones.bottom
  }

  prove every landing in landings { landing == zones.top or has_cut_at(pieces.bands, landing) } by {
    is_cut_unless_crossed(pieces, landing)
  }

  prove every zone in zones.bands { has_cut_at(pieces.bands, zone.span.to) } by {
    is_cut_unless_crossed(pieces, zone.span.to)
  }

  prove every i, depth in cuts {
    is_nearest_clear(landings[i], depth, cores)
      and (landings[i] == zones.top or has_cut_at(pieces.bands, landings[i]))
      and if is_clear(cores, depth) { landings[i] == depth }
  }

  prove every piece in pieces.bands {
    has_cut_at(zones.bands, piece.span.to) or landings.has(piece.span.to)
  }

  pieces
}

proof fn is_cut_unless_crossed(pieces: Strip<Zone>, depth: Depth) {
  require pieces.top <= depth <= pieces.bottom
  require every piece in pieces.bands { not (piece.span.from < depth < piece.span.to) }
  claim depth == pieces.top or has_cut_at(pieces.bands, depth)
}

// Apart from the zones' ends, the cuts are just the nearest clear depths to those by length.
pub spec fn is_moved_as_asked(
  intervals: Strip<Zone>,
  by_length: [Band<Zone>],
  zones: [Band<Zone>],
  cores: [Strip<Core>],
) -> Bool {
  (every first in by_length {
    has_cut_at(zones, first.span.to)
      or is_nearest_clear(intervals.top, first.span.to, cores)
      or (any interval in intervals.bands {
        is_nearest_clear(interval.span.to, first.span.to, cores)
      })
  })
    and (every interval in intervals.bands {
      has_cut_at(zones, interval.span.to)
        or (any first in by_length {
          not has_cut_at(zones, first.span.to)
            and is_nearest_clear(interval.span.to, first.span.to, cores)
        })
    })
}

// Only the end of a zone splits a sample, and a cut that split none is still there.
pub spec fn spares_samples_and_clear_cuts(
  intervals: [Band<Zone>],
  by_length: [Band<Zone>],
  zones: [Band<Zone>],
  cores: [Strip<Core>],
) -> Bool {
  (every interval in intervals {
    is_clear(cores, interval.span.to) or has_cut_at(zones, interval.span.to)
  })
    and (every first in by_length {
      if is_clear(cores, first.span.to) { has_cut_at(intervals, first.span.to) }
    })
}

fn moved(cuts: [Depth], cores: [Strip<Core>]) -> List<Depth> {
  claim result.size == cuts.size
  claim every i, landing in result { is_nearest_clear(landing, cuts[i], cores) }

  stretches = unclear_stretches(cores)
  cuts.map(depth => moved_out(depth, stretches))
}

// If the elements' samples are staggered, one of these may be the whole hole.
fn unclear_stretches(cores: [Strip<Core>]) -> List<Span> {
  claim span.are_in_order(result)
  claim every depth: Int { is_clear(cores, depth) == is_outside(result, depth) }

  var found = List<Span>()
  for done, core in cores {
    invariant every depth: Int { is_clear(cores[..done], depth) == is_outside(found, depth) }

    found.append(reaches(core).values())
  }

  span.merged(found)
}

spec fn is_outside(stretches: [Span], depth: Int) -> Bool {
  not stretches.any(stretch => stretch.surrounds(depth))
}

fn moved_out(depth: Depth, stretches: [Span]) -> Depth {
  proved require span.are_in_order(stretches)
  claim is_outside(stretches, result)
  claim every other: Int {
    if is_preferred(other, result, depth) { not is_outside(stretches, other) }
  }

  first = stretches.partition_point(stretch => stretch.to <= depth)
  stretch = stretches.get(first) else return depth
  if not stretch.surrounds(depth) { return depth }
  if depth - stretch.from <= stretch.to - depth { stretch.from } else { stretch.to }
}

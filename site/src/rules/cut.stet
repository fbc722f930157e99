// Cuts each zone into regular lengths, or at given depths.
import ./rock { Zone }
import ./span { Depth }
import ./strip { Band, Strip }

// The length that's wanted, in millimeters.
pub type Target = Depth where it >= 1

// What to do when a zone isn't a whole number of lengths.
pub table Leftover | label: Str {
  spread           | "Spread it evenly"
  join             | "Join if under half"
  keep             | "Keep it as it is"
}

pub fn cut(zones: Strip<Zone>, target: Target, leftover: Leftover) -> Strip<Zone> {
  claim result.top == zones.top and result.bottom == zones.bottom
  claim every piece in result.bands { is_part_of_a_zone(piece, zones.bands, target, leftover) }

  var pieces = strip.starting_at<Zone>(zones.top)
  for i, zone in zones.bands {
    invariant pieces.bottom == if i == 0 { zones.top } else { zones.bands[i - 1].span.to }
    invariant every piece in pieces.bands {
      is_part_of_a_zone(piece, zones.bands, target, leftover)
    }

    parts = lengths(zone.span.length(), target, leftover)
    for done, length in parts {
      invariant pieces.top == zones.top and pieces.bottom == zone.span.from + parts[..done].sum()

      pieces.add(pieces.bottom + length, zone.value)
    }
  }

  pieces
}

pub spec fn is_part_of_a_zone(
  piece: Band<Zone>,
  zones: [Band<Zone>],
  target: Int,
  leftover: Leftover,
) -> Bool {
  any zone in zones {
    zone.span.contains(piece.span)
      and zone.value == piece.value
      and is_regular(piece.span.length(), zone.span.length(), target, leftover)
      and is_as_asked(
        piece.span.length(),
        zone.span.to - piece.span.from,
        zone.span.length(),
        target,
        leftover,
      )
  }
}

// The length of an interval that begins with `rest` still to be cut, of a zone that's `whole` long.
spec fn is_as_asked(length: Int, rest: Int, whole: Int, target: Int, leftover: Leftover) -> Bool {
  match leftover {
    :keep => length == min(rest, target)
    :join => length == if 2 * (rest - target) < target { rest } else { target }
    :spread => any count in 1..=whole {
      is_nearest_count(count, whole, target) and (length * count - whole).abs() < count
    }
  }
}

// A zone has as many intervals as it has lengths, to the nearest one, and always has one.
spec fn is_nearest_count(count: Int, whole: Int, target: Int) -> Bool {
  2 * (whole - count * target) < target and (count == 1 or 2 * (count * target - whole) <= target)
}

// A length is from half the target to one and a half times it, unless its whole zone is shorter or
// short ends are being kept.
pub spec fn is_regular(length: Int, whole: Int, target: Int, leftover: Leftover) -> Bool {
  if leftover == :keep { return 0 < length <= target }
  0 < 2 * length <= 3 * target + 1 and (2 * length >= target or length == whole)
}

fn lengths(whole: Target, target: Target, leftover: Leftover) -> List<Int> {
  claim result.sum() == whole
  claim every length in result { is_regular(length, whole, target, leftover) }
  claim every i, length in result {
    is_as_asked(length, whole - result[..i].sum(), whole, target, leftover)
  }

  claim if leftover == :spread {
    every a in result {
      every b in result { a - b <= 1 }
    }
  }

  claim if leftover != :spread {
    every i in 0..result.size - 1 { result[i] == target }
  }

  count = match leftover {
    :keep => whole.ceil_div(target)
    :spread | :join => max(1, (2 * whole + target) / (2 * target))
  }

  if leftover == :spread {
    // The millimeters that don't divide go to the first intervals, one each.
    (shorter, spare) = (whole / count, whole % count)
    return List.filled(spare, shorter + 1) + List.filled(count - spare, shorter)
  }

  List.filled(count - 1, target) + [whole - (count - 1) * target]
}

expect lengths(6000, 2000, each(Leftover.all)) == [2000, 2000, 2000]
expect lengths(300, 2000, each(Leftover.all)) == [300]
expect lengths(6500, 2000, :spread) == [2167, 2167, 2166]
expect lengths(6500, 2000, :join) == [2000, 2000, 2500]
expect lengths(6500, 2000, :keep) == [2000, 2000, 2000, 500]

// A leftover of exactly half a length stands by itself.
expect lengths(4999, 2000, :join) == [2000, 2999]
expect lengths(5000, 2000, :join) == [2000, 2000, 1000]
expect lengths(5000, 2000, :spread) == [1667, 1667, 1666]

// A depth makes no cut of its own if it's repeated, or is the end of a zone.
pub fn cut_at(zones: Strip<Zone>, depths: [Depth]) -> Strip<Zone> {
  claim result.top == zones.top and result.bottom == zones.bottom
  claim every piece in result.bands { is_cut_at(piece, zones.bands, depths) }

  ordered = depths.sorted()
  var pieces = strip.starting_at<Zone>(zones.top)
  for i, zone in zones.bands {
    invariant pieces.bottom == if i == 0 { zones.top } else { zones.bands[i - 1].span.to }

    while pieces.bottom < zone.span.to {
      invariant pieces.top == zones.top and zone.span.from <= pieces.bottom <= zone.span.to
      invariant every piece in pieces.bands { is_cut_at(piece, zones.bands, depths) }

      top = pieces.bottom
      next = ordered.get(ordered.partition_point(depth => depth <= top))
      pieces.add(min(next else zone.span.to, zone.span.to), zone.value)
    }
  }

  pieces
}

// A piece runs down to the first of the depths, or else to the end of its zone.
pub spec fn is_cut_at(piece: Band<Zone>, zones: [Band<Zone>], depths: [Depth]) -> Bool {
  (every depth in depths { not (piece.span.from < depth < piece.span.to) })
    and (any zone in zones {
      zone.span.contains(piece.span)
        and zone.value == piece.value
        and (piece.span.to == zone.span.to or depths.has(piece.span.to))
    })
}

test "the lengths start again at each zone" {
  var zones = strip.starting_at<Zone>(100)
  zones.add(2600, :open)
  zones.add(4000, :protected("QV"))
  pieces = cut(zones, 1000, :keep).bands

  expect pieces.map(piece => piece.span.to) == [1100, 2100, 2600, 3600, 4000]
  expect pieces.map(piece => piece.value == :open) == [true, true, true, false, false]
}

test "cuts at the same depth are one, and the zones' ends are always cut" {
  var zones = strip.starting_at<Zone>(100)
  zones.add(2600, :open)
  zones.add(4000, :protected("QV"))
  pieces = cut_at(zones, [3000, 100, 700, 4000, 700]).bands

  expect pieces.map(piece => piece.span.to) == [700, 2600, 3000, 4000]
  expect pieces.map(piece => piece.value == :open) == [true, true, false, false]
}

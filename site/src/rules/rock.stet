// Turns a rock log into zones. Each zone is recut by itself, so its ends are the protected
// boundaries.
import ./names
import ./span { Span }
import ./strip { Band, Strip }

// What the geologist has said about a rock code.
pub table Role | label: Str {
  protected    | "Protect"
  blended      | "Blend"
  lost         | "Lost"
}

pub data Rock { code: Text, role: Role }

// A `protected` zone holds one protected rock. An `open` one holds any others, and depths that
// weren't logged. Either can have lost core inside it, but core that was lost at a protected
// boundary could belong to either side, so it's a `missing` zone of its own.
pub type Zone = protected(code: Text) | open | missing

// The codes that loggers commonly use for core that never came up.
const lost_codes: List<Text> = [
  "CL", "LC", "NC", "NR", "LOSS", "LOST", "CORE LOSS", "CORELOSS", "LOST CORE", "NO CORE",
  "NO RECOVERY", "VOID", "CAV", "CAVITY",
]

// A code's role until the geologist chooses one.
pub fn usual_role(code: Str) -> Role {
  if lost_codes.has(names.key(code).replace("_", " ")) { :lost } else { :protected }
}

pub fn is_lost(rock: Rock?) -> Bool { rock?.role == :lost }

pub spec fn has_lost_core(log: [Band<Rock?>], span: Span) -> Bool {
  any unit in log { is_lost(unit.value) and unit.span.overlaps(span) }
}

// The millimeters within `span` that were logged as lost.
pub spec fn lost_length(log: [Band<Rock?>], span: Span) -> Int {
  log.sum(unit => if is_lost(unit.value) { unit.span.shared_length(span) } else { 0 })
}

// The zone that a rock belongs in. It's none for lost core, which can go in any.
pub fn zone_of(rock: Rock?) -> Zone? {
  logged = rock else return :open
  match logged.role {
    :protected => :protected(logged.code)
    :blended => :open
    :lost => none
  }
}

// The claims about zones go by `zone_of` and `is_lost`, so this says what those mean.
pub proof fn only_blended_rocks_share_a_zone(a: Rock?, b: Rock?) {
  claim (zone_of(a) is none) == (a is some(logged) and logged.role == :lost)
  claim is_lost(a) == (zone_of(a) is none) and zone_of(a) != :missing
  claim if not is_lost(a) and not is_lost(b) {
    (zone_of(a) == zone_of(b)) == (a == b or (a?.role != :protected and b?.role != :protected))
  }
}

// All the core within a band belongs in that band's zone.
pub spec fn holds_own_rock(zone: Band<Zone>, log: [Band<Rock?>]) -> Bool {
  every unit in log {
    if unit.span.overlaps(zone.span) { is_lost(unit.value) or zone_of(unit.value) == zone.value }
  }
}

// Lost core at the edge of a zone isn't part of it.
spec fn has_core_at_both_ends(zone: Band<Zone>, log: [Band<Rock?>]) -> Bool {
  log.any(unit => unit.span.from == zone.span.from and zone_of(unit.value) == zone.value)
    and log.any(unit => unit.span.to == zone.span.to and zone_of(unit.value) == zone.value)
}

// A zone only ends where another kind begins, and lost core inside one rock doesn't split it.
spec fn has_no_needless_boundary(zones: [Band<Zone>]) -> Bool {
  (every i in 1..zones.size { zones[i - 1].value != zones[i].value })
    and (every i in 2..zones.size {
      if zones[i - 1].value == :missing { zones[i - 2].value != zones[i].value }
    })
}

// There's only one way to divide a log so that all of this holds.
pub spec fn are_zones_of(zones: [Band<Zone>], log: [Band<Rock?>]) -> Bool {
  (every zone in zones { holds_own_rock(zone, log) })
    and (every zone in zones { zone.value == :missing or has_core_at_both_ends(zone, log) })
    and has_no_needless_boundary(zones)
}

pub fn zones(log: Strip<Rock?>) -> Strip<Zone> {
  claim result.top == log.top and result.bottom == log.bottom
  claim are_zones_of(result.bands, log.bands)

  var found = strip.starting_at<Zone>(log.top), next: Size = 0
  while next < log.bands.size {
    invariant found.bottom == if next == 0 { log.top } else { log.bands[next - 1].span.to }
    invariant are_zones_of(found.bands, log.bands)
    invariant if found.bands.last() is some(above) { has_ended(above.value, log.bands, next) }
    invariant if next < log.bands.size
        and found.bands.size >= 2
        and found.bands[found.bands.size - 1].value == :missing {
      zone_of(log.bands[next].value) != found.bands[found.bands.size - 2].value
    }

    zone = zone_of(log.bands[next].value) else :missing
    last = last_in_zone(log.bands, next, zone)
    found.add(log.bands[last].span.to, zone)
    next = last + 1
  }

  found
}

// A zone reaches down through lost core only if more of its own rock comes after that.
fn last_in_zone(log: [Band<Rock?>], first: Size, zone: Zone) -> Size {
  require first < log.size
  claim first <= result < log.size
  claim every i in first + 1..=result { is_lost(log[i].value) or zone_of(log[i].value) == zone }
  claim result == first or (zone_of(log[result].value) else :missing) == zone
  claim has_ended(zone, log, result + 1)

  var last = first
  for i in first + 1..log.size {
    if (zone_of(log[i].value) else :missing) == zone {
      last = i
    } else if not is_lost(log[i].value) {
      break
    }
  }

  last
}

// No more of the zone comes from `next` on, until there has been core of another.
spec fn has_ended(zone: Zone, log: [Band<Rock?>], next: Int) -> Bool {
  every i in next..log.size {
    if (zone_of(log[i].value) else :missing) == zone {
      any between in next..i { not is_lost(log[between].value) }
    }
  }
}

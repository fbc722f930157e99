// Turns a rock log into zones. Each zone is recut by itself, so its ends are the protected
// boundaries.
import ./strip { Band, Strip }

// What the geologist has said about a rock code.
pub table Role | label: Str {
  protected    | "Protect"
  blended      | "Blend"
  lost         | "Lost"
}

pub data Rock { code: Text, role: Role }

// A `protected` zone holds one protected rock. An `open` one holds any others, and depths that
// weren't logged. Either can have lost core inside it, but core that was lost at a protected
// boundary could belong to either side, so it's a `missing` zone of its own.
pub type Zone = protected(code: Text) | open | missing

// The codes that loggers commonly use for core that never came up.
const lost_codes: List<Text> = [
  "CL", "LC", "NC", "NR", "LOSS", "LOST", "CORE LOSS", "CORELOSS", "LOST CORE", "NO CORE",
  "NO RECOVERY", "VOID", "CAV", "CAVITY",
]

// A code's role until the geologist chooses one.
pub fn usual_role(code: Str) -> Role {
  if lost_codes.has(code.replace("_", " ")) { :lost } else { :protected }
}

pub fn is_lost(rock: Rock?) -> Bool { rock?.role == :lost }

// The zone that a rock belongs in. It's none for lost core, which can go in any.
pub fn zone_of(rock: Rock?) -> Zone? {
  logged = rock else return :open
  match logged.role {
    :protected => :protected(logged.code)
    :blended => :open
    :lost => none
  }
}

// All the core within a band belongs in that band's zone.
pub spec fn holds_own_rock(zone: Band<Zone>, log: [Band<Rock?>]) -> Bool {
  every unit in log {
    if unit.span.overlaps(zone.span) { is_lost(unit.value) or zone_of(unit.value) == zone.value }
  }
}

pub fn zones(log: Strip<Rock?>) -> Strip<Zone> {
  claim result.top == log.top and result.bottom == log.bottom
  claim every zone in result.bands { holds_own_rock(zone, log.bands) }

  var found = strip.starting_at<Zone>(log.top), next: Size = 0
  while next < log.bands.size {
    invariant found.bottom == if next == 0 { log.top } else { log.bands[next - 1].span.to }

    zone = zone_of(log.bands[next].value) else :missing
    last = last_in_zone(log.bands, next, zone)
    found.add(log.bands[last].span.to, zone)
    next = last + 1
  }

  found
}

// A zone reaches down through lost core only if more of its own rock comes after that.
fn last_in_zone(log: [Band<Rock?>], first: Size, zone: Zone) -> Size {
  require first < log.size
  claim first <= result < log.size
  claim every i in first + 1..=result { is_lost(log[i].value) or zone_of(log[i].value) == zone }

  var last = first
  for i in first + 1..log.size {
    if (zone_of(log[i].value) else :missing) == zone {
      last = i
    } else if not is_lost(log[i].value) {
      break
    }
  }

  last
}

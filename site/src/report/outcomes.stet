// A line for each stage, which says what it did to this hole.
import ../rules/pipeline { Profile, Recut, Unit }
import ../rules/splits
import ../rules/survey { Course }
import ./figures
import ./notes/settled

// The depths where one zone ends and the next begins.
pub fn boundaries(recut: Recut) -> List<Int> {
  recut.zones.bands[1..].map(zone => Int(zone.span.from))
}

pub fn of_rocks(units: [Unit], recut: Recut) -> Text {
  trimmed = settled.rock_overlaps(units, recut).size.with_noun("row", "rows")
  "{trimmed} trimmed, {boundaries(recut).size.with_noun("boundary", "boundaries")} protected"
}

pub fn of_detection(profile: Profile, rows: Size) -> Text {
  traces = profile.tests.count(sample => sample.basis == :below_detection)
  "{traces} below detection, {rows - profile.tests.size} with no result"
}

pub fn of_retests(profile: Profile) -> Text {
  retested = settled.retests(profile).size.with_noun("sample", "samples")
  "{retested} retested, {settled.sample_overlaps(profile).size} trimmed"
}

// There's no profile if the assays have no elements.
pub fn of_cutting(recut: Recut, profile: Profile?) -> Text {
  shown = profile else return of_lengths(recut)
  split = splits.split_samples(shown.core, recut.intervals).size.with_noun("sample", "samples")
  "{of_lengths(recut)}, {split} split"
}

fn of_lengths(recut: Recut) -> Text {
  lengths = recut.intervals.bands.map(interval => interval.span.length())
  (shortest, longest) = (lengths.min() else 0, lengths.max() else 0)
  count = lengths.size.with_noun("interval", "intervals")
  if shortest == longest { return "{count} of {figures.short_meters(longest)} m" }
  "{count} of {figures.short_meters(shortest)} to {figures.short_meters(longest)} m"
}

pub fn of_placing(course: Course, bottom: Int) -> Text {
  (top, end) = (course.position(0.0), course.position(F64(bottom)))
  across = (end.east - top.east).hypot(end.north - top.north)
  way = if end.up > top.up { "up" } else { "down" }
  "Ends {(end.up - top.up).abs().to_fixed(1)} m {way} and {across.to_fixed(1)} m across"
}

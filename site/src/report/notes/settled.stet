// The notes that say what the stages did to rows that overlap, or that test a sample again.
import ../../rules/core { Core, Sample }
import ../../rules/pipeline { Profile, Recut, Unit }
import ../../rules/samples
import ../../rules/span { Span }
import ../figures
import ../notes { Note }

// They're in order of depth, and are for the rock log and the element that's showing, if any is.
pub fn about_hole(units: [Unit], recut: Recut, shown: Profile?) -> List<Note> {
  var found = rock_overlaps(units, recut)
  if shown is some(profile) {
    found.append(retests(profile))
    found.append(sample_overlaps(profile))
    found.append(samples_across_lost_core(profile))
  }

  found.sorted_by(note => note.span?.from else 0)
}

// The rows of the rock log that lost some of their depths to another rock.
pub fn rock_overlaps(units: [Unit], recut: Recut) -> List<Note> {
  units.filter_map(unit => {
    others = recut.log.bands_in(unit.span).filter(band => band.value?.code != unit.code)
    taken = try span.extent(others.map(band => band.span))
    length = figures.short_meters(others.sum(band => band.span.shared_length(unit.span)))
    winners = Set.of(others.filter_map(band => band.value?.code)).keys().join(" and ")
    text = "{unit.code} at {figures.depths(unit.span)} gives up {length} m to {winners}."
    Note { level: :settled, source: :rocks, line: unit.line, span: taken, text }
  })
}

pub fn retests(profile: Profile) -> List<Note> {
  var found = List<Note>(), position: Size = 0
  for _, tests in samples.by_depths(profile.tests) {
    // `settled` has one sample for each of these, in the same order.
    counted = profile.settled[position]
    position += 1
    if tests.size == 1 { continue }
    text = "{profile.name} at {figures.depths(counted.span)} was {figures.results(tests)}. It counts as {figures.exact_grade(counted.grade)}."
    found.push(sample_note(tests[tests.size - 1], text))
  }

  found
}

pub fn sample_overlaps(profile: Profile) -> List<Note> {
  trimmed(
    profile,
    "gives up",
    "to a sample that overlaps it",
    (core, own) => core is :assayed(other) and other.span != own,
  )
}

fn samples_across_lost_core(profile: Profile) -> List<Note> {
  trimmed(profile, "runs across", "of lost core, which gets no grade", (core, _) => core is :lost)
}

fn trimmed(
  profile: Profile,
  verb: Str,
  cause: Str,
  is_taken: fn(Core, Span) -> Bool,
) -> List<Note> {
  var found = List<Note>()
  for own, tests in samples.by_depths(profile.tests) {
    length = profile.core.bands_in(own)
      .sum(band => if is_taken(band.value, own) { band.span.shared_length(own) } else { 0 })
    if length == 0 { continue }
    found.push(
      sample_note(
        tests[0],
        "{profile.name} at {figures.depths(own)} {verb} {figures.short_meters(length)} m {cause}.",
      )
    )
  }

  found
}

fn sample_note(sample: Sample, text: Str) -> Note {
  Note { level: :settled, source: :assays, line: sample.lines.first(), span: sample.span, text }
}

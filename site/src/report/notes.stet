// Says what the stages did to the rows, so that nothing is changed without a word.
import ../rules/core { Sample }
import ../rules/names
import ../rules/pipeline { Profile, Recut, Unit }
import ../rules/samples { Retests }
import ../rules/span { Span }
import ../tables/drilling { Kind }
import ../tables/table { Problem }
import ./figures
import ./hole { Tables }

pub table Level | label: Str {
  left_out      | "Left out"
  check         | "Check"
  settled       | "Settled"
}

// `line` is a line of the `source` table, and `span` is where in the hole the note is about.
pub data Note { level: Level, source: Kind, text: Text, line: Size? = none, span: Span? = none }

// What couldn't be read, apart from rows that are known to be another hole's.
pub fn left_out(tables: Tables, name: Str) -> List<Note> {
  own = names.key(name)
  Kind.all.flat_map(
    source => tables.problems_in(source)
      .filter(problem => owner(tables, source, problem) is not some(key) or key == own)
      .map(problem => Note { level: :left_out, source, line: problem.line, text: problem.text })
  )
}

// How many things were left out, by the key of the hole that each is known to be about, if any.
pub type LeftOutCounts { by_owner: Map<Text?, Int> }

pub fn count_left_out(tables: Tables) -> LeftOutCounts {
  var by_owner = Map<Text?, Int>()
  for source in Kind.all {
    for problem in tables.problems_in(source) { by_owner.increment(owner(tables, source, problem)) }
  }

  LeftOutCounts { by_owner }
}

// How many of them show in the notes of any of these holes.
pub fn LeftOutCounts.shown_by(self, holes: [Text]) -> Int {
  own = holes.sum(name => @by_owner.get(names.key(name)) else 0)
  own + (@by_owner.get(none) else 0)
}

// The key of the hole that a problem is known to be about. A bad row's cells may have slipped, so
// the hole that it names is only believed if a good row names it too. Rocks or assays of a hole
// that isn't listed would be missing from a program's file, so they're held against every hole.
fn owner(tables: Tables, source: Kind, problem: Problem) -> Text? {
  named = try problem.hole
  is_believed = match source {
    :rocks | :assays => tables.is_in_hole_list(named)
    :survey | :collar => tables.has_good_row_naming(named)
  }

  if is_believed { names.key(named) } else { none }
}

// The rows of the rock log that lost some of their depths to another rock.
pub fn rock_overlaps(units: [Unit], recut: Recut) -> List<Note> {
  units.filter_map(unit => {
    others = recut.log.bands_in(unit.span).filter(band => band.value?.code != unit.code)
    taken = try span.extent(others.map(band => band.span))
    length = figures.short_meters(others.sum(band => band.span.shared_length(unit.span)))
    winners = Set.of(others.filter_map(band => band.value?.code)).keys().join(" and ")
    text = "{unit.code} at {figures.depths(unit.span)} gives up {length} m to {winners}."
    Note { level: :settled, source: :rocks, line: unit.line, span: taken, text }
  })
}

pub fn retests(profile: Profile, rule: Retests) -> List<Note> {
  samples.by_depths(profile.tests).values().filter(tests => tests.size > 1).map(tests => {
    counted = samples.settle(tests, rule)
    sample_note(
      tests[tests.size - 1],
      "{profile.name} at {figures.depths(counted.span)} was {results_text(tests)}. It counts as {figures.exact_grade(counted.grade)}.",
    )
  })
}

pub fn results_text(tests: [Sample]) -> Text {
  tests.map(sample => result_text(sample)).join(", then ")
}

fn result_text(sample: Sample) -> Text {
  match sample.basis {
    :measured => figures.exact_grade(sample.grade)
    :below_detection => "below detection"
    :over_range => ">{figures.exact_grade(sample.grade)}"
  }
}

pub fn sample_overlaps(profile: Profile) -> List<Note> {
  trimmed(
    profile,
    "gives up",
    "to a sample that overlaps it",
    (core, own) => core is :assayed(other) and other.span != own,
  )
}

pub fn samples_across_lost_core(profile: Profile) -> List<Note> {
  trimmed(profile, "runs across", "of lost core, which gets no grade", (core, _) => core is :lost)
}

fn trimmed(
  profile: Profile,
  verb: Str,
  cause: Str,
  is_taken: fn(core.Core, Span) -> Bool,
) -> List<Note> {
  var notes = List<Note>()
  for own, tests in samples.by_depths(profile.tests) {
    length = profile.core.bands_in(own)
      .sum(band => if is_taken(band.value, own) { band.span.shared_length(own) } else { 0 })
    if length == 0 { continue }
    notes.push(
      sample_note(
        tests[0],
        "{profile.name} at {figures.depths(own)} {verb} {figures.short_meters(length)} m {cause}.",
      )
    )
  }

  notes
}

fn sample_note(sample: Sample, text: Str) -> Note {
  Note { level: :settled, source: :assays, line: sample.lines.first(), span: sample.span, text }
}

// The notes about rows that can be read, but that may not mean what they say. The functions named
// `about_…` only list the checks, in the order that Notes shows them. Each check follows its list.
import ../../rules/names
import ../../rules/pipeline { Element, Profile, Recut, Unit }
import ../../rules/rock
import ../../rules/samples { Assay }
import ../../rules/settings { Settings }
import ../../rules/span
import ../../rules/survey { Course }
import ../../tables/drilling { Kind }
import ../../tables/pasted { Pasted, example }
import ../figures
import ../hole { Hole, Tables }
import ../intervals
import ../notes { Note }

// Drill rods don't bend this many degrees between readings that are the usual 30 m apart.
const sharp_turn = 10.0
const usual_spacing = 30_000

fn doubt(source: Kind, text: Str) -> Note { Note { level: :to_check, source, text } }

// All of a hole's notes to check. They cover every element, since the export does.
pub fn about_hole(
  texts: Pasted,
  tables: Tables,
  drilled: Hole,
  recut: Recut,
  settings: Settings,
) -> List<Note> {
  var found = about_tables(texts, tables, drilled.name)
  found.append(about_log(recut))
  for i, column in drilled.elements {
    found.append(about_element(column, recut.profiles[i], settings))
  }

  found + about_course(drilled, drilled.course(settings), recut.whole.to)
}

// Tables that may belong to another hole, and names that may not be what was meant.
fn about_tables(texts: Pasted, tables: Tables, name: Str) -> List<Note> {
  unnamed = tables.naming_no_hole()
  leftover_examples(texts, unnamed)
    + shared_tables(tables, unnamed, name)
    + several_collars(tables, name)
    + no_assays(tables, name)
    + unlogged_holes(tables)
    + holes_run_together(tables)
    + respelled_rocks(tables.rocks.rows_of(name))
}

// The example's tables all name its hole, so one that names none is someone's own.
fn leftover_examples(texts: Pasted, unnamed: [Kind]) -> List<Note> {
  is_own_hole =
    not unnamed.is_empty() or (texts.rocks != example.rocks and texts.assays != example.assays)
  Kind.all
    .filter(kind => is_own_hole and texts.text_of(kind) == example.text_of(kind))
    .map(kind => doubt(kind, "This table is still the example's."))
}

fn shared_tables(tables: Tables, unnamed: [Kind], name: Str) -> List<Note> {
  if tables.hole_list.size <= 1 { return [] }
  unnamed.map(kind => doubt(kind, "This table names no holes, so all of it is taken to be {name}."))
}

fn several_collars(tables: Tables, name: Str) -> List<Note> {
  if tables.collars.rows.rows_of(name).size <= 1 { return [] }
  [doubt(:collar, "This hole has several collars, and the last is used.")]
}

fn no_assays(tables: Tables, name: Str) -> List<Note> {
  if not tables.assays.rows.rows_of(name).is_empty() { return [] }
  [doubt(:assays, "This hole has no rows of assays.")]
}

// A mistyped name makes a hole of its own, whose rows could have been meant for any other.
fn unlogged_holes(tables: Tables) -> List<Note> {
  (_, first) = tables.unlogged_assays.first() else return []
  holes = tables.unlogged_assays.map(((hole, _)) => hole)
  subject = if holes.size == 1 {
    "1 hole of the assays isn't"
  } else {
    "{holes.size} holes of the assays aren't"
  }

  text = "{subject} in the rock log: {figures.first_names(holes)}. Is a name mistyped?"
  [Note { ..doubt(:assays, text), line: first.line }]
}

// This is only a guess, since one hole's top may be logged twice, and two holes may begin apart.
fn holes_run_together(tables: Tables) -> List<Note> {
  units = tables.rocks.shared_rows()
  top = units.map(unit => unit.span.from).min() else return []
  at_top = units.filter(unit => unit.span.from == top)
  second = at_top.get(1) else return []
  text = "{at_top.size} rows begin at {figures.short_meters(top)} m, so this table may hold several holes. A column headed HoleID would tell them apart."
  [Note { ..doubt(:rocks, text), line: second.line }]
}

// Some mines have an Mb and an MB that are different rocks.
fn respelled_rocks(written: [Unit]) -> List<Note> {
  written.group_by(unit => names.key(unit.code)).values().filter_map(units => {
    other = try units.first_where(unit => unit.code != units[0].code)
    spellings = Set.of(units.map(unit => unit.code)).keys().join(" and ")
    text = "This hole's rock log has {spellings}, which count as one rock."
    Note { ..doubt(:rocks, text), line: other.line, span: other.span }
  })
}

// The rock log, once its overlaps are settled.
fn about_log(recut: Recut) -> List<Note> { unlogged_depths(recut) + samples_in_lost_core(recut) }

fn unlogged_depths(recut: Recut) -> List<Note> {
  recut.log.bands.filter(band => band.value is none).map(band => Note {
    ..doubt(:rocks, "No rock is logged at {figures.depths(band.span)}."),
    span: band.span,
  })
}

// CL is core loss at one mine and clay at another. A whole sample can't come from lost core.
fn samples_in_lost_core(recut: Recut) -> List<Note> {
  var found = List<Note>()
  for band in recut.log.bands {
    if not rock.is_lost(band.value) { continue }
    if recut.profiles.any(profile => profile.tests.any(sample => band.span.contains(sample.span))) {
      text = "{intervals.rock_name(band.value)} at {figures.depths(band.span)} is taken as lost core, so its samples don't count. If it's a rock, say so in stage 1."
      found.push(Note { ..doubt(:rocks, text), span: band.span })
    }
  }

  found
}

// One element's results.
fn about_element(element: Element, profile: Profile, settings: Settings) -> List<Note> {
  claim notes_what_gave_way(result, profile)

  exact_zeros(element, settings)
    + unknown_limits(element, settings)
    + high_limits(element, profile, settings)
    + disputed_retests(profile)
    + over_range_core(profile)
}

// An over-range test never gives way to a lower test of its sample without a note to check.
spec fn notes_what_gave_way(found: [Note], profile: Profile) -> Bool {
  every counted in profile.settled {
    every tested in profile.tests {
      if tested.span == counted.span
          and tested.basis == :over_range
          and counted.grade < tested.grade {
        found.any(note => note.level == :to_check and note.span == counted.span)
      }
    }
  }
}

fn exact_zeros(element: Element, settings: Settings) -> List<Note> {
  if not settings.conventions.is_zero_a_result { return [] }
  one_note_for(
    element.assays.filter(assay => assay.reported == :number(0)),
    "{element.name} is exactly 0",
    "If that means it wasn't sampled, say so in stage 2.",
  )
}

fn unknown_limits(element: Element, settings: Settings) -> List<Note> {
  if settings.conventions.substitute == :zero { return [] }
  if pipeline.usual_limit(element, settings) is not none { return [] }
  one_note_for(
    element.assays.filter(assay => assay.reported == :below(none)),
    "{element.name} is below an unknown limit",
    "That counts as unsampled until you give the limit in stage 2.",
  )
}

// A code such as -5 that stands for "not sampled" would otherwise pass for a rich trace.
fn high_limits(element: Element, profile: Profile, settings: Settings) -> List<Note> {
  measured =
    profile.tests.filter(sample => sample.basis == :measured).map(sample => sample.grade).sorted()
  median = measured.get(measured.size / 2) else return []
  rows = element.assays.filter(
    assay => assay.reported.stated_limit(settings.conventions) is some(limit) and limit > median
  )
  one_note_for(
    rows,
    "{element.name} has a detection limit above most of its results",
    "Is that a code for something else?",
  )
}

fn disputed_retests(profile: Profile) -> List<Note> {
  claim notes_what_gave_way(result, profile)

  if profile.tests.all(sample => sample.basis != :over_range) { return [] }
  tested = samples.by_depths(profile.tests)
  profile.settled.filter_map(counted => {
    tests = try tested.get(counted.span)
    if not samples.is_disputed(tests, counted) { return none }
    text = "{profile.name} at {figures.depths(counted.span)} has a lower result beside one that's over range: {figures.results(tests)}. It counts as {figures.exact_grade(counted.grade)}."
    Note { ..doubt(:assays, text), line: tests[0].line(), span: counted.span }
  })
}

fn over_range_core(profile: Profile) -> List<Note> {
  profile.core.bands.filter_map(band => {
    :assayed(sample) = band.value else return none
    if sample.basis != :over_range { return none }
    text = "{profile.name} at {figures.depths(band.span)} is over range. It counts as {figures.exact_grade(sample.grade)}, which is too low."
    Note { ..doubt(:assays, text), line: sample.lines.first(), span: band.span }
  })
}

// It counts the rows, and points at the first.
fn one_note_for(rows: [Assay], finding: Str, advice: Str) -> List<Note> {
  first = rows.first() else return []
  text = "{finding} in {rows.size.with_noun("row", "rows")}. {advice}"
  [Note { ..doubt(:assays, text), line: first.line, span: first.span }]
}

// The direction readings and the collar. `bottom` is the depth at which the hole ends.
fn about_course(drilled: Hole, course: Course?, bottom: Int) -> List<Note> {
  known = course else return no_readings()
  sharp_turns(known)
    + repeated_readings(drilled)
    + no_collar(drilled)
    + going_upward(known, bottom)
    + unsurveyed_end(known, bottom)
}

fn no_readings() -> List<Note> {
  [doubt(:survey, "This hole has no direction readings, so its intervals have no positions.")]
}

fn sharp_turns(course: Course) -> List<Note> {
  var found = List<Note>()
  for i in 1..course.stations.size {
    (above, below) = (course.stations[i - 1], course.stations[i])
    spacings = max(1.0, F64(below.depth - above.depth) / F64(usual_spacing))
    if below.turn <= sharp_turn * spacings { continue }
    between = span.Span { from: above.depth, to: below.depth }
    text = "The hole turns {below.turn.to_fixed(0)}° at {figures.depths(between)}."
    found.push(Note { ..doubt(:survey, text), line: below.line, span: between })
  }

  found
}

fn repeated_readings(drilled: Hole) -> List<Note> {
  var seen = Set<Int>(), found = List<Note>()
  for reading in drilled.readings {
    if seen.has(reading.depth) {
      text = "This replaces an earlier reading at {figures.short_meters(reading.depth)} m."
      found.push(Note { ..doubt(:survey, text), line: reading.line })
    }

    seen.add(reading.depth)
  }

  found
}

fn no_collar(drilled: Hole) -> List<Note> {
  if drilled.collar is not none { return [] }
  [doubt(:collar, "This hole has no collar, so positions are measured from its top.")]
}

fn going_upward(course: Course, bottom: Int) -> List<Note> {
  rises = course.position(F64(bottom)).up > course.position(0.0).up + 0.001
  if not rises { return [] }
  [doubt(:survey, "The hole goes upward. If it shouldn't, change the sign of a dip in stage 5.")]
}

fn unsurveyed_end(course: Course, bottom: Int) -> List<Note> {
  length = bottom - course.stations[course.stations.size - 1].depth
  if length <= 2 * usual_spacing { return [] }
  text = "The last {figures.short_meters(length)} m has no readings, and is taken to be straight."
  [doubt(:survey, text)]
}

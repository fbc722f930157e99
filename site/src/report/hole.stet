// Picks one hole's rows out of the tables, which may hold a whole drilling program.
import ../rules/names
import ../rules/pipeline { Element, Unit }
import ../rules/settings { Settings }
import ../rules/survey { Course, Reading, Vector }
import ../tables/drilling { AssayRow, Assays, Collars, Kind }
import ../tables/pasted { Pasted }
import ../tables/table { Problem, Table }

// In the four tables, holes and rocks are as each row writes them. The rest is worked out once, so
// that picking out every hole doesn't go through the tables again for each.
pub data Tables {
  rocks: Table<Unit>,
  assays: Assays,
  survey: Table<Reading>,
  collars: Collars,
  // The Hole list, by key: the holes that have something to recut, or else those that were
  // surveyed.
  hole_list: Map<Text, Text>,
  // Each rock as the log first writes it, in any hole, by its key.
  rock_codes: Map<Text, Text>,
  // The first assay of each hole that the rock log doesn't name, if it names any.
  unlogged_assays: List<(Text, AssayRow)>,
}

// `name` is empty if no table names its holes. Each rock has one spelling, so that the pipeline can
// compare them.
pub data Hole {
  name: Text,
  units: List<Unit>,
  elements: List<Element>,
  readings: List<Reading>,
  collar: Vector?,
}

pub fn read(pasted: Pasted) -> Tables {
  // No hole is listed twice, however it's written.
  claim every i, name in result.hole_names() {
    every earlier in result.hole_names()[..i] { names.key(earlier) != names.key(name) }
  }

  (rocks, assays) = (drilling.read_rocks(pasted.rocks), drilling.read_assays(pasted.assays))
  (readings, collars) = (drilling.read_survey(pasted.survey), drilling.read_collars(pasted.collar))
  logged = rocks.holes() + assays.rows.holes()
  surveyed = readings.holes() + collars.rows.holes()
  Tables {
    hole_list: names.first_spellings(if logged.is_empty() { surveyed } else { logged }),
    rock_codes: names.first_spellings(rocks.entries.map(entry => entry.value.code)),
    unlogged_assays: unlogged(assays.rows, rocks),
    rocks,
    assays,
    survey: readings,
    collars,
  }
}

// A row of the log that was left out still names its hole, since these good rows name it too.
fn unlogged(assays: Table<AssayRow>, rocks: Table<Unit>) -> List<(Text, AssayRow)> {
  if rocks.holes().is_empty() { return [] }
  logged = names.first_spellings(rocks.holes() + rocks.problems.filter_map(problem => problem.hole))
  assays.first_rows().filter(((hole, _)) => not logged.has(names.key(hole)))
}

pub fn Tables.hole_names(self) -> List<Text> { @hole_list.values() }

pub fn Tables.is_in_hole_list(self, name: Str) -> Bool { @hole_list.has(names.key(name)) }

// Unlike the Hole list, this takes in a hole that has only readings or a collar.
pub fn Tables.has_good_row_naming(self, name: Str) -> Bool {
  @rocks.has_rows_naming(name)
    or @assays.rows.has_rows_naming(name)
    or @survey.has_rows_naming(name)
    or @collars.rows.has_rows_naming(name)
}

// The tables whose rows would count in every hole.
pub fn Tables.naming_no_hole(self) -> List<Kind> { Kind.all.filter(kind => @names_no_hole(kind)) }

pub fn Tables.names_no_hole(self, kind: Kind) -> Bool {
  match kind {
    :rocks => @rocks.names_no_hole()
    :assays => @assays.rows.names_no_hole()
    :survey => @survey.names_no_hole()
    :collar => @collars.rows.names_no_hole()
  }
}

pub fn Tables.problems_in(self, kind: Kind) -> [Problem] {
  match kind {
    :rocks => @rocks.problems
    :assays => @assays.rows.problems
    :survey => @survey.problems
    :collar => @collars.rows.problems
  }
}

pub fn Tables.hole(self, name: Str) -> Hole {
  Hole {
    name,
    units: @rocks.rows_of(name).map(unit => Unit {
      ..unit,
      code: @rock_codes.get(names.key(unit.code)) else panic("it's in the log"),
    }),
    elements: @assays.elements_of(name),
    readings: @survey.rows_of(name),
    collar: @collars.rows.rows_of(name).last(),
  }
}

// A hole with no collar has only offsets from its top, and one with no readings has no positions.
pub table Placing | label: Str {
  on_grid         | "On the grid"
  no_collar       | "No collar"
  no_readings     | "No readings"
}

pub fn Hole.placing(self) -> Placing {
  if @readings.is_empty() { return :no_readings }
  if @collar is none { :no_collar } else { :on_grid }
}

// With no collar, its positions are offsets from the top of the hole.
pub fn Hole.course(self, settings: Settings) -> Course? {
  survey.course(@readings, @collar else Vector {}, settings.is_down_negative)
}

test "one hole never gets another's rows" {
  tables = read(Pasted {
    rocks: "Hole,From,To,Rock\nB,0,1,QV\nA,0,2,BAS\nB,1,2,DOL",
    assays: "Hole,From,To,Au\nC,0,1,5\nA,0,1,2",
    collar: "Hole,East,North,RL\nZ,1,2,3\nA,4,5,6",
  })

  expect tables.hole_names() == ["B", "A", "C"]
  expect tables.hole("B").units.map(unit => unit.code) == ["QV", "DOL"]
  expect tables.hole("B").elements[0].assays.is_empty() and tables.hole("B").collar is none
  expect tables.hole("A").collar?.east == 4.0
}

test "holes under the heading Drillhole_ID aren't run together" {
  tables = read(Pasted { assays: "Drillhole_ID,From,To,Au\nA,0,2,1\nB,0,2,50" })

  expect tables.hole_names() == ["A", "B"]
}

test "a hole whose rocks were left out isn't said to be missing from the rock log" {
  tables = read(Pasted {
    rocks: "Hole,From,To,Rock\nA,0,1,QV\nB,0,x,QV",
    assays: "Hole,From,To,Au\nB,0,1,5\nC,0,1,2",
  })

  expect tables.unlogged_assays.map(((hole, _)) => hole) == ["C"]
}

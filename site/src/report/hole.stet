// Picks one hole's rows out of the tables, which may hold a whole drilling program.
import ../rules/names
import ../rules/pipeline { Element, Unit }
import ../rules/survey { Reading, Vector }
import ../tables/drilling { AssayRow, Assays, Collars }
import ../tables/pasted { Pasted }
import ../tables/sheet { Entry, Table }

// Holes and rocks are as each row writes them.
pub data Tables {
  rocks: Table<Unit>,
  assays: Assays,
  survey: Table<Reading>,
  collars: Collars,
}

// `name` is empty if no table names its holes. Each rock has one spelling, so that the pipeline can
// compare them.
pub data Hole {
  name: Text,
  units: List<Unit>,
  elements: List<Element>,
  readings: List<Reading>,
  collar: Vector?,
}

pub fn read(pasted: Pasted) -> Tables {
  Tables {
    rocks: drilling.read_rocks(pasted.rocks),
    assays: drilling.read_assays(pasted.assays),
    survey: drilling.read_survey(pasted.survey),
    collars: drilling.read_collars(pasted.collar),
  }
}

// The holes that have something to recut, or else those that were surveyed.
pub fn Tables.hole_names(self) -> List<Text> {
  logged = @rocks.holes() + @assays.rows.holes()
  named = if logged.is_empty() { @survey.holes() + @collars.rows.holes() } else { logged }
  names.first_spellings(named).values()
}

// Each rock as the log first writes it, in any hole, by its key.
pub fn Tables.rock_codes(self) -> Map<Text, Text> {
  names.first_spellings(@rocks.entries.map(entry => entry.value.code))
}

// The keys of the other holes that any table has a good row for.
pub fn Tables.holes_besides(self, name: Str) -> Set<Text> {
  named = @rocks.holes() + @assays.rows.holes() + @survey.holes() + @collars.rows.holes()
  Set.of(names.first_spellings(named).keys().filter(key => key != names.key(name)))
}

// The assays of holes that the rock log doesn't name, if it names any. A row of the log that was
// left out still names its hole, since these good rows name it too.
pub fn Tables.unlogged_assays(self) -> List<Entry<AssayRow>> {
  if @rocks.holes().is_empty() { return [] }
  logged = names.first_spellings(@rocks.holes() + @rocks.problems.map(problem => problem.hole))
  @assays.rows.entries.filter(
    row => not row.hole.is_empty() and not logged.has(names.key(row.hole))
  )
}

// Whether a table has rows that would be taken for any hole's.
pub fn Tables.names_no_hole(self, kind: drilling.Kind) -> Bool {
  match kind {
    :rocks => @rocks.names_no_hole()
    :assays => @assays.rows.names_no_hole()
    :survey => @survey.names_no_hole()
    :collar => @collars.rows.names_no_hole()
  }
}

pub fn Tables.hole(self, name: Str) -> Hole {
  codes = @rock_codes()
  Hole {
    name,
    units: @rocks.rows_of(name).map(unit => Unit {
      ..unit,
      code: codes.get(names.key(unit.code)) else panic("it's in the log"),
    }),
    elements: @assays.elements_of(name),
    readings: @survey.rows_of(name),
    collar: @collars.rows.rows_of(name).last(),
  }
}

test "one hole never gets another's rows" {
  tables = read(Pasted {
    rocks: "Hole,From,To,Rock\nB,0,1,QV\nA,0,2,BAS\nB,1,2,DOL",
    assays: "Hole,From,To,Au\nC,0,1,5\nA,0,1,2",
    collar: "Hole,East,North,RL\nZ,1,2,3\nA,4,5,6",
  })

  expect tables.hole_names() == ["B", "A", "C"]
  expect tables.hole("B").units.map(unit => unit.code) == ["QV", "DOL"]
  expect tables.hole("B").elements[0].assays.is_empty() and tables.hole("B").collar is none
  expect tables.hole("A").collar?.east == 4.0
}

test "holes under the heading Drillhole_ID aren't run together" {
  tables = read(Pasted { assays: "Drillhole_ID,From,To,Au\nA,0,2,1\nB,0,2,50" })

  expect tables.hole_names() == ["A", "B"]
}

test "a hole whose rocks were left out isn't said to be missing from the rock log" {
  tables = read(Pasted {
    rocks: "Hole,From,To,Rock\nA,0,1,QV\nB,0,x,QV",
    assays: "Hole,From,To,Au\nB,0,1,5\nC,0,1,2",
  })

  expect tables.unlogged_assays().map(row => row.hole) == ["C"]
}

// The notes about what couldn't be read, and which holes they're held against.
import ../../rules/names
import ../../tables/drilling { Kind }
import ../../tables/table { Problem }
import ../hole { Tables }
import ../notes { Note }

// What couldn't be read, apart from rows that are known to be another hole's.
pub fn about_hole(tables: Tables, name: Str) -> List<Note> {
  own = names.key(name)
  Kind.all.flat_map(
    source => tables.problems_in(source)
      .filter(problem => owner(tables, source, problem) is not some(key) or key == own)
      .map(problem => Note { level: :left_out, source, line: problem.line, text: problem.text })
  )
}

// How many things were left out, by the key of the hole that each is known to be about, if any.
pub type Counts { by_owner: Map<Text?, Int> }

pub fn count(tables: Tables) -> Counts {
  var by_owner = Map<Text?, Int>()
  for source in Kind.all {
    for problem in tables.problems_in(source) { by_owner.increment(owner(tables, source, problem)) }
  }

  Counts { by_owner }
}

// How many of them show in the notes of any of these holes.
pub fn Counts.shown_by(self, holes: [Text]) -> Int {
  own = holes.sum(name => @by_owner.get(names.key(name)) else 0)
  own + (@by_owner.get(none) else 0)
}

// The key of the hole that a problem is known to be about. A bad row's cells may have slipped, so
// the hole that it names is only believed if a good row names it too. Rocks or assays of a hole
// that isn't listed would be missing from a program's file, so they're held against every hole.
fn owner(tables: Tables, source: Kind, problem: Problem) -> Text? {
  named = try problem.hole
  is_believed = match source {
    :rocks | :assays => tables.is_in_hole_list(named)
    :survey | :collar => tables.has_good_row_naming(named)
  }

  if is_believed { names.key(named) } else { none }
}

// What a person has to agree to before an export, since the file wouldn't show it.
import ./export
import ./figures
import ./hole { Hole, Tables }
import ./notes/left_out

pub data Warning { title: Text, detail: Text }

pub fn about_left_out(count: Int) -> Warning? {
  if count == 0 { return none }
  Warning {
    title: "Some of what you pasted was left out",
    detail: "{count.with_noun("thing", "things")} couldn't be read, so the intervals may be wrong there. See Notes for the lines.",
  }
}

fn about_positions(holes: [Hole]) -> Warning? {
  blank = export.without_positions(holes)
  if blank.is_empty() or blank.size == holes.size { return none }
  Warning {
    title: "Some ticked holes would have no positions",
    detail: "{blank.size.with_noun("hole has", "holes have")} no collar or no readings, and would have blank positions: {figures.first_names(blank)}.",
  }
}

// There's one question, however many reasons there are for it.
pub fn about_program(tables: Tables, holes: [Hole]) -> Warning? {
  count = left_out.count(tables).shown_by(holes.map(drilled => drilled.name))
  match (about_left_out(count), about_positions(holes)) {
    (some(first), some(second)) => Warning {
      title: "{first.title}, and some ticked holes would have no positions",
      detail: "{first.detail} {second.detail}",
    }
    (only, none) | (none, only) => only
  }
}

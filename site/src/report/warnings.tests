import ../helpers { HoleSetup }
import ../rules/settings
import ../rules/ticks { Ticks }
import ../tables/drilling { Kind }
import ../tables/pasted { Pasted }
import ./program

fn warning_for(setups: [HoleSetup], more_rocks: Str) -> Warning? {
  var ticks = Ticks {}
  var texts = Pasted {
    rocks: "Hole,From,To,Rock{more_rocks}",
    survey: "Hole,Depth,Azimuth,Dip",
    collar: "Hole,East,North,RL",
  }

  for i, setup in setups {
    ticks.set(["H{i}"], setup.is_ticked)
    texts.rocks.add("\nH{i},0,1,QV")
    if setup.has_bad_row { texts.rocks.add("\nh{i},1,x,QV") }
    if setup.has_readings { texts.survey.add("\nH{i},0,0,-90") }
    if setup.has_collar { texts.collar.add("\nH{i},1,2,3") }
  }

  tables = hole.read(texts)
  about_program(tables, program.to_export(tables, ticks))
}

test "it asks just when a ticked hole shows something left out, or only some have positions" (
  setups: List<HoleSetup>,
  has_nameless_row: Bool,
) {
  ticked = setups.filter(setup => setup.is_ticked)
  if ticked.is_empty() { return }
  things = ticked.count(setup => setup.has_bad_row) + if has_nameless_row { 1 } else { 0 }
  placed = if ticked.any(setup => setup.has_collar) {
    ticked.count(setup => setup.has_readings and setup.has_collar)
  } else {
    ticked.count(setup => setup.has_readings)
  }

  is_mixed = 0 < placed < ticked.size
  warning = warning_for(setups, if has_nameless_row { "\n,0,1,QV" } else { "" })
  (title, detail) = (warning?.title else "", " {warning?.detail else ""}")

  expect (warning is not none) == (things > 0 or is_mixed)
  expect title.contains("left out") == (things > 0) and title.contains("no positions") == is_mixed
  expect detail.starts_with(" {things} thing") == (things > 0)
  expect detail.contains(" {ticked.size - placed} hole") == is_mixed
}

test "only the first five holes without positions are named" {
  setups = List.filled_by(9, i => HoleSetup {
    is_ticked: i != 2,
    has_collar: i != 1,
    has_readings: i < 2,
    has_bad_row: false,
  })

  expect warning_for(setups, "")?.detail
    == "7 holes have no collar or no readings, and would have blank positions: H1, H3, H4, H5, H6 and 2 more."
}

// What follows the hole's name in a row. It would do for any of the four tables.
table Cells     | text: Str {
  good          | "1,2,3,"
  bad_depths    | "1m,2m,3,"
  blank         | "1,2,,"
  extra         | "1,2,3,4,5"
  ditto         | "1,2,3,\""
  bad_and_ditto | "1m,2m,3,\""
  two_dittos    | "1,2,\",\""
  words         | "top,base,3,"
}

type Number = Int where 0 <= it <= 3

test "no logged or assayed hole is missing from the file, unless it's unticked or that's asked" (
  rows: List<(Kind, Number, Cells)>,
  unticked: Number?,
) {
  var texts = Pasted {
    rocks: "Hole,From,To,Rock,Note\nA,0,1,QV",
    assays: "Hole,From,To,Au,Note",
    survey: "Hole,Depth,Azimuth,Dip,Note",
    collar: "Hole,East,North,RL,Note\nH0,1,2,3",
  }

  for (kind, number, cells) in rows { texts.text_of(kind).add("\nH{number},{cells.text}") }
  tables = hole.read(texts)
  var ticks = Ticks {}
  ticks.set(tables.hole_names().filter(name => name == "H{unticked else -1}"), false)
  holes = program.to_export(tables, ticks)
  if holes.is_empty() or (about_program(tables, holes)?.title else "").contains("left out") {
    return
  }

  file = export.write_program(holes, settings.starting, ',')
  for (kind, number, _) in rows {
    if kind is :rocks | :assays {
      expect file.contains("\nH{number},") == ticks.has("H{number}")
    }
  }
}

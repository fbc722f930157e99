import ../../tables/pasted { Pasted }
import ../hole

type Place = Int where 0 <= it <= 4

// What can go wrong with one cell of a row.
type Slip = extra(Place) | missing(Place) | garbled(Place) | blank(Place)

test "however a row has slipped, some hole that can be chosen has it or says that it's left out" (
  hole_column: Place,
  slips: List<Slip>,
) {
  var headings: List<Text> = ["From", "To", "Note", "Rock"]
  headings.insert(hole_column, "Hole")
  var good: List<Text> = ["0", "1", "white", "QV"]
  good.insert(hole_column, "A")
  var slipped = copy good
  for slip in slips {
    match slip {
      :extra(place) => slipped.insert(place % slipped.size, "bucky")
      :missing(place) => if slipped.size > 1 { slipped.remove(place % slipped.size) }
      :garbled(place) => slipped[place % slipped.size] = "?"
      :blank(place) => slipped[place % slipped.size] = ""
    }
  }

  tables =
    hole.read(Pasted { rocks: [headings, good, slipped].map(row => row.join(",")).join("\n") })
  is_accounted_for = tables.hole_names().any(
    name => tables.hole(name).units.any(unit => unit.line == 3)
      or about_hole(tables, name).any(note => note.line == 3)
  )

  expect is_accounted_for == slipped.any(cell => not cell.is_empty())
}

test "a bad row isn't held against other holes, if any table has a good row of its own hole" {
  tables = hole.read(Pasted {
    rocks: "Hole,From,To,Rock\nA,0,1,QV\nB,0,x,QV",
    survey: "Hole,Depth,Azimuth,Dip\nC,0,90,-60\nC,30,90,",
    assays: "Hole,From,To,Au\nB,0,1,5",
  })

  expect about_hole(tables, "A").is_empty()
  expect about_hole(tables, "B").map(note => (note.source, note.line)) == [(Kind.rocks, some(3))]
}

test "a bad row is its own hole's, however it writes the name" {
  tables = hole.read(Pasted {
    rocks: "Hole,From,To,Rock\nKd7a,0,1,QV\nKD7A,1,2,QV\nkd7a,2,x,QV\nB,0,1,QV",
  })

  expect about_hole(tables, "Kd7a").map(note => note.line) == [some(4)]
  expect about_hole(tables, "B").is_empty()
}

test "a bad row of a hole that's only planned is held against every hole" {
  tables = hole.read(Pasted {
    assays: "Hole,From,To,Au\nA,0,1,5\nP9,0,x,5",
    collar: "Hole,East,North,RL\nP9,,,",
  })

  expect about_hole(tables, "A").map(note => (note.source, note.line)) == [(Kind.assays, some(3))]
}

// The first four are two holes that have good rows. The next has none, and the last is no name.
const spellings: List<Text> = ["A", "a", "B", "b", "Z", ""]
type Spelling = Int where 0 <= it <= 5

test "a hole's count of what was left out is the number of those that its notes show" (
  bad_rows: List<(Kind, Spelling)>,
) {
  var texts = Pasted {
    rocks: "Hole,From,To,Rock\nA,0,1,QV",
    assays: "Hole,From,To,Au\nb,0,1,5",
    survey: "Hole,Depth,Azimuth,Dip",
    collar: "Hole,East,North,RL",
  }

  for (kind, name) in bad_rows { texts.text_of(kind).add("\n{spellings[name]},x,1,1") }
  tables = hole.read(texts)
  for i, name in tables.hole_names() {
    shown = bad_rows.count(row => row.1 / 2 == i or row.1 >= 4)
    expect about_hole(tables, name).size == shown and count(tables).shown_by([name]) == shown
  }
}

test "a rock code is read as it's written, and a row needs one" {
  log = read_rocks("From,To,Lith\n0,1,qv\n1,2,")

  expect log.rows_of("") == [Unit { line: 2, span: Span { from: 0, to: 1000 }, code: "qv" }]
  expect log.problems == [Problem { line: 3, text: "Rock is blank, so the row is left out." }]
}

test "each column of grades is an element, and a bad cell spoils only itself" {
  assays = read_assays("SampleID,From,To,Au,Cu_pct,Au\n1001,0,1,oops,0.5,<1")
  elements = assays.elements_of("")

  expect elements.map(element => element.name) == ["Au", "Cu_pct", "Au (2)"]
  expect elements.map(element => element.assays[0].reported)
    == [:absent, :number(50_000), :below(100_000)]
  expect assays.rows.ignored == ["SampleID"]
  expect assays.rows.problems.map(problem => problem.text)
    == ["Au is “oops”, which isn't a grade, so it counts as unsampled."]
}

expect read_assays("From,To,Weight\n0,1,2.5").rows.problems.map(problem => problem.text)
  == ["There's no column of grades. Head one with its element, as in Au_ppm."]

test "an azimuth and a dip are found by name, and have to be angles" {
  readings = read_survey("Depth,Dip,Azi\n0,-60,270\n30,270,-60")

  expect readings.rows_of("") == [Reading { line: 2, depth: 0, azimuth: 270.0, dip: -60.0 }]
  expect readings.problems.map(problem => problem.line) == [3]
}

expect read_collars("RL\tNorthing\tEasting\n-3\t6,500,000.5\t1").rows.rows_of("")
  == [Vector { east: 1.0, north: 6_500_000.5, up: -3.0 }]

test "a second batch whose columns are in another order isn't read by the first one's headings" {
  assays = read_assays("Hole,From,To,Au,Cu\nA,0,2,1,500\nHole,From,To,Cu,Au\nA,2,4,600,2")

  expect assays.elements_of("A")[0].assays.map(assay => assay.reported) == [:number(100_000)]
  expect assays.rows.problems == [
    Problem { line: 3, text: "These headings aren't the first row's, so the row is left out." },
    Problem { line: 4, text: "The headings changed at line 3, so the row is left out." },
  ]
}

// What each column holds, in one of a batch's rows.
table Column | heading: Str | cell: Str {
  hole       | "Hole"       | "A"
  from       | "From"       | "1"
  to         | "To"         | "2"
  gold       | "Au"         | "3"
  copper     | "Cu"         | "4"
}

// The columns that are `leading` come first.
fn batch(leading: [Column]) -> Text {
  columns = Set.of(leading + Column.all).keys()
  "{columns.map(column => column.heading).join(",")}\n{columns.map(column => column.cell).join(",")}"
}

test "however batches are stacked, a cell is only read as what its own heading says" (
  first: List<Column>,
  more: List<List<Column>?>,
) {
  batches = [batch(first)] + more.map(leading => batch(leading else first))
  assays = read_assays(batches.join("\n"))
  for element in assays.elements_of("A") {
    own = Reported.number(if element.name == "Au" { 300_000 } else { 400_000 })
    expect element.assays.all(it => it.span == Span { from: 1000, to: 2000 } and it.reported == own)
  }

  are_alike = batches.all(text => text == batches[0])
  expect (assays.rows.rows_of("A").size == batches.size) == are_alike
  expect assays.rows.problems.is_empty() == are_alike
  expect assays.rows.problems.all(problem => problem.hole is none)
}

// Which of a row's cells are filled in.
data Filled { name: Bool, east: Bool, north: Bool, level: Bool }

fn cell_if(is_filled: Bool, text: Str) -> Text {
  if is_filled { text } else { "" }
}

test "a collar's row is used if it's whole, planned if it has only a name, and otherwise left out" (
  rows: List<Filled>,
) {
  var text = "Note,Hole,East,North,RL", eastings = List<F64>(), planned = 0, bad = List<Size>()
  for i, row in rows {
    position = [cell_if(row.east, "{i}"), cell_if(row.north, "0"), cell_if(row.level, "0")]
    text.add("\nx,{cell_if(row.name, "A")},{position.join(",")}")
    match (row.name, row.east, row.north, row.level) {
      (true, true, true, true) => eastings.push(F64(i))
      (true, false, false, false) => planned += 1
      else => bad.push(i + 2)
    }
  }

  collars = read_collars(text)
  expect collars.rows.rows_of("A").map(collar => collar.east) == eastings
  expect collars.planned == planned
  expect collars.rows.problems.map(problem => problem.line).sorted() == bad
}

expect read_collars("Hole,East,North,RL\nP9").planned == 1
expect read_collars("Note,East,North,RL\nP9,,,").rows.problems.size == 1

test "a color between two ditto marks isn't a rock" {
  text = "From,To,Rock,Colour,Weathering\n0,2,BAS,grey,FR\n2,4,\",green,\""
  log = read_rocks(text.replace(",", each(",", "\t")))

  expect log.rows_of("").map(unit => unit.code) == ["BAS"]
  expect log.problems.map(problem => problem.line) == [3]
}

fn problem_lines<T: Copy>(found: Table<T>) -> List<Size> {
  found.problems.map(problem => problem.line)
}

test "under a second batch's headings, feet aren't read as meters, nor weathering as rock" {
  assays = read_assays("From,To,Au\n0,2,1\nFrom_ft,To_ft,Au\n10,20,5").rows
  expect assays.rows_of("").map(row => row.span.to) == [2000] and problem_lines(assays) == [3, 4]

  log = read_rocks("From,To,Rock\n0,4,BAS\nFrom,To,Weathering\n0,3,OX\n3,4,FR")
  expect log.rows_of("").map(unit => unit.code) == ["BAS"] and problem_lines(log) == [3, 4, 5]

  readings = read_survey("Depth,Azimuth,Dip\n0,90,-60\nMetres,Tilt,Heading\n2,60,80")
  expect readings.entries.size == 1 and problem_lines(readings) == [3, 4]
}

// A cell of a row in the middle of a table. `word` is empty unless it begins with a letter.
table Stray | text: Str | word: Str {
  unit      | "m"       | "m"
  capital   | "M"       | "m"
  null      | "NULL"    | "null"
  coded     | "SAMP_FR" | "samp_fr"
  feet      | "To (ft)" | "to (ft)"
  foreign   | "От"      | "от"
  blank     | ""        | ""
  depth     | "2m"      | ""
  trace     | "<0.01"   | ""
  bracketed | "(m)"     | ""
}

// The first two columns are those that tell a row of headings.
table headings_of(kind: Kind) -> List<Text> {
  :rocks  => ["From", "To", "Rock", "Hole"]
  :assays => ["From", "To", "Au", "Hole"]
  :survey => ["Depth", "Azimuth", "Dip", "Hole"]
  :collar => ["East", "North", "RL", "Hole"]
}

// How many rows were read, and the lines that were listed.
fn outcome(kind: Kind, text: Str) -> (Size, List<Size>) {
  match kind {
    :rocks => outcome_of(read_rocks(text))
    :assays => outcome_of(read_assays(text).rows)
    :survey => outcome_of(read_survey(text))
    :collar => outcome_of(read_collars(text).rows)
  }
}

fn outcome_of<T: Copy>(found: Table<T>) -> (Size, List<Size>) {
  (found.entries.size, Set.of(problem_lines(found)).keys().sorted())
}

type Place = Int where 0 <= it <= 3

test "in any table, no row is read below other headings, and any other bad row costs only itself" (
  first: Stray,
  second: Stray,
  has_number: Bool,
  leading: List<Place>,
) {
  kind = each(Kind.all)
  good: List<Text> = ["1", "2", "3", "A"]
  stray: List<Text> = [first.text, second.text, if has_number { "5" } else { "ppm" }, "A"]
  order = Set.of(leading + [0, 1, 2, 3]).keys()
  lines = [headings_of(kind), good, stray, good, good].map(row => order.map(i => row[i]).join(","))
  are_headings = first.word != "" and second.word != "" and first.word != second.word

  expect outcome(kind, lines.join("\n")) == if are_headings { (1, [3, 4, 5]) } else { (3, [3]) }
}

test "of several headings for holes, the likeliest names the hole, and then the leftmost" {
  (offered, taken) = each(
    ("Site_ID,DDH,BHID,HoleID", "HoleID"),
    ("Site_ID,DDH,BHID", "BHID"),
    ("Site_ID,DDH,Drillhole", "Drillhole"),
    ("Site_ID,DDH,Borehole", "DDH"),
    ("Site_ID,Borehole,DDH", "Borehole"),
  )

  // Each of those columns has its own heading as the hole's name.
  expect read_assays("{offered},From,To,Au\n{offered},0,1,5").rows.holes() == [Text(taken)]
}

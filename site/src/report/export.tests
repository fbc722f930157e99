import ../helpers { HoleSetup }
import ../rules/cut
import ../rules/model { Cell, Choices, Drawn, Interval }
import ../rules/overlay { Precedence }
import ../rules/settings { Settings }
import ../rules/splits { Splitting }
import ../rules/ticks { Ticks }
import ../rules/totals
import ../tables/cells
import ../tables/drilling { Kind }
import ../tables/pasted { Pasted }
import ./program

// One hole's file, as Export CSV writes it.
fn file_of(texts: Pasted, name: Str, chosen: Settings = settings.starting) -> Text {
  drilled = hole.read(texts).hole(name)
  recut = pipeline.run(drilled.units, drilled.elements, chosen) else panic("it has rows")
  write_hole(drilled, recut, drilled.course(chosen), ',')
}

test "each interval has its grades, its sampled share and its position" {
  tables = Pasted {
    rocks: "From,To,Rock\n0,3,BAS\n3,3.5,CL\n3.5,4,BAS\n4,5,QV",
    assays: "From,To,Au,Cu\n0,1.5,1,NS\n1.5,2.5,3,\n4,5,>10,<5",
    survey: "Depth,Azimuth,Dip\n0,90,-30",
    collar: "Hole,East,North,RL\nDD1,100,200,300",
  }

  expect file_of(tables, "DD1").lines() == [
    "HoleID,From,To,Length,Rock,Lost_m,Au,Au_sampled_m,Au_sampled_pct,Cu,Cu_sampled_m,Cu_sampled_pct,"
      + "Mid_East,Mid_North,Mid_RL,Top_East,Top_North,Top_RL,Base_East,Base_North,Base_RL,Over_range",
    "DD1,0.000,2.000,2.000,BAS,0.000,1.5,2.000,100,,0.000,0,"
      + "100.866,200.000,299.500,100.000,200.000,300.000,101.732,200.000,299.000,",
    "DD1,2.000,4.000,2.000,BAS,0.500,3,0.500,25.0,,0.000,0,"
      + "102.598,200.000,298.500,101.732,200.000,299.000,103.464,200.000,298.000,",
    "DD1,4.000,5.000,1.000,QV,0.000,10,1.000,100,2.5,1.000,100,"
      + "103.897,200.000,297.750,103.464,200.000,298.000,104.330,200.000,297.500,Au",
  ]
}

test "a hole's positions follow the choice of dip" {
  texts = Pasted { rocks: "From,To,Rock\n0,2,BAS", survey: "Depth,Azimuth,Dip\n0,90,30" }
  (is_down_negative, level) = each((true, "1.000"), (false, "-1.000"))
  lines = lines_of(file_of(texts, "", Settings { ..settings.starting, is_down_negative }))

  expect lines.map(line => line.text("Base_RL_offset")) == [Text(level)]
}

test "positions are blank with no readings, and are called offsets with no collar" {
  lines = file_of(Pasted { rocks: "From,To,Rock\n0,1,=QV" }, "").lines()

  expect lines[0].contains("Lost_m,Mid_East_offset,")
  expect csv.rows(lines[1], ',')
    == [["", "0.000", "1.000", "1.000", "'=QV", "0.000"] + List.filled(10, Text(""))]
}

type Usual = Int where 500 <= it <= 12_000

test "the file's own figures add up, however the example is cut" (
  length: Usual,
  leftover: cut.Leftover,
  splitting: Splitting,
) {
  // The totals were worked out from the example's tables, a millimeter at a time. The last row is
  // 1.2 m of 1.35, over two shorter samples that average 0.34 there.
  (sample_overlaps, total) =
    each((Precedence.later, 10_696_250_000), (Precedence.shorter, 10_575_050_000))
  settings = Settings { length, leftover, splitting, sample_overlaps }
  var reader = csv.named_reader(file_of(pasted.example, "KGD042", settings), ',')
  var bottom = 0, sampled = 0, metal = 0
  while reader.next() {
    expect cells.depth(reader.get("From") else "") == bottom
    bottom += cells.depth(reader.get("Length") else "") else panic("every row has a length")
    with_grade = cells.depth(reader.get("Au_ppm_sampled_m") else "") else panic("and a sampled one")
    grade = cells.grade(reader.get("Au_ppm") else "")
    expect (grade is none) == (with_grade == 0)
    sampled += with_grade
    metal += Int(with_grade) * (grade else 0)
  }

  expect (bottom, sampled) == (120_400, 100_450)
  expect (metal - total).abs() <= sampled / 2
}

fn written(count: Int, places: Int) -> Text {
  "{count / 10.pow(places)}.{(count % 10.pow(places)).zero_pad(places)}"
}

// Reads a figure exactly, as a count of its last decimal place, without the page's own reader.
fn counted(figure: Str, places: Int) -> Int {
  (whole, fraction) = figure.cut('.')
  expect (fraction else "").size <= places
  "{whole}{(fraction else "").pad_end(places, '0')}".to_int() else panic("it's a number")
}

fn cell_text(cell: Cell) -> Text {
  match cell {
    :number(amount) => written(amount, 5)
    :zero => "0"
    :below(limit) => "<{written(limit, 5)}"
    :bdl => "BDL"
    :negative(limit) => "-{written(limit, 5)}"
    :above(limit) => ">{written(limit, 5)}"
    :blank => ""
    :missing => "-9"
  }
}

// The holes are A and B. Each heads east from its collar, and drops half a meter in each meter.
fn pasted_holes(first: Drawn, second: Drawn) -> Pasted {
  var tables = Pasted {
    rocks: "Hole,From,To,Rock",
    assays: "Hole,From,To,Au,Cu",
    survey: "Hole,Depth,Azimuth,Dip\nA,0,90,-30\nB,0,90,-30",
    collar: "Hole,East,North,RL\nA,-1,200,0\nB,-1,300,0",
  }

  for (name, drawn) in [("A", first), ("B", second)] {
    for row in drawn.rock_rows() {
      tables.rocks.add("\n{name},{written(row.from, 3)},{written(row.to, 3)},{row.value.text}")
    }

    copper = drawn.assay_rows("Cu")
    for i, row in drawn.assay_rows("Au") {
      results = "{cell_text(row.value)},{cell_text(copper[i].value)}"
      tables.assays.add("\n{name},{written(row.from, 3)},{written(row.to, 3)},{results}")
    }
  }

  tables
}

// A row of the file, by its headings.
data Line { cells: Map<Text, Text> }

fn Line.text(self, heading: Str) -> Text { @cells.get(heading) else panic("it has that column") }

fn Line.millimeters(self, heading: Str) -> Int { counted(@text(heading), 3) }

fn lines_of(file: Str) -> List<Line> {
  rows = csv.rows(file, ',')
  rows[1..].map(row => {
    expect row.size == rows[0].size
    Line { cells: Map.of(List.filled_by(row.size, i => (rows[0][i], row[i])), pair => pair) }
  })
}

fn check_rock(line: Line, interval: Interval) {
  expect (line.millimeters("From"), line.millimeters("To")) == (interval.from, interval.to)
  expect line.millimeters("Length") == interval.codes.size
  expect line.millimeters("Lost_m") == interval.lost()

  // The depths are the file's, so this is the rule about boundaries as a reader would check it.
  expect model.keeps_protected_rock_apart(interval.codes)
  names = interval.codes
    .filter(code => not model.is_lost(code))
    .map(code => Text(code?.text else "Not logged"))
  expect line.text("Rock")
    == if names.is_empty() { "Lost core" } else { Set.of(names).keys().join(" + ") }
}

fn check_grades(line: Line, interval: Interval) {
  length = interval.codes.size
  var over_range = List<Text>()
  for i, name in model.elements {
    weight = interval.weights[i]
    if weight.is_over_range { over_range.push(name) }
    expect line.millimeters("{name}_sampled_m") == weight.sampled

    // The hole is too short for a share to be rounded to 0 or 100.
    tenths = counted(line.text("{name}_sampled_pct"), 1)
    expect 2 * (tenths * length - 1000 * weight.sampled).abs() <= length
    if weight.sampled == 0 {
      expect line.text(name) == ""
    } else {
      expect 2 * (counted(line.text(name), 5) * weight.sampled - weight.metal).abs()
        <= weight.sampled
    }
  }

  expect line.text("Over_range") == over_range.join(" ")
}

fn check_positions(line: Line, interval: Interval, north: Int) {
  (top, base) = (F64(interval.from), F64(interval.to))
  for (point, depth) in [("Top", top), ("Mid", (top + base) / 2.0), ("Base", base)] {
    east = depth * 0.75.sqrt() - 1000.0
    expect (F64(line.millimeters("{point}_East")) - east).abs() < 0.501
    expect line.millimeters("{point}_North") == north
    expect (F64(line.millimeters("{point}_RL")) + depth / 2.0).abs() < 0.501
  }
}

test "every cell of the file agrees with the model, whatever the other hole has" (
  first: Drawn,
  second: Drawn,
  choices: Choices,
) {
  set_time_limit(120s)
  tables = pasted_holes(first, second)
  for (name, drawn, north) in [("A", first, 200_000), ("B", second, 300_000)] {
    expected = model.intervals(drawn, choices)
    if expected.is_empty() { continue }
    lines = lines_of(file_of(tables, name, choices.settings()))

    expect lines.size == expected.size
    for i, line in lines {
      expect line.text("HoleID") == name
      check_rock(line, expected[i])
      check_grades(line, expected[i])
      check_positions(line, expected[i], north)
    }
  }
}

// A row of one of two holes, whose name and rock may each be written in any of three ways.
type Way = Int where 0 <= it <= 2
data Written { is_second_hole: Bool, name: Way, is_lost: Bool, code: Way }

fn in_case(text: Str, way: Way) -> Text {
  [Text(text), text.upper_ascii(), text.lower_ascii()][way]
}

fn Written.hole(self) -> Text {
  in_case(if @is_second_hole { "Kd7b" } else { "Kd7a" }, @name)
}

fn Written.rock(self) -> Text {
  in_case(if @is_lost { "Cl" } else { "Mb" }, @code)
}

fn table_of(headings: Str, rows: [Written], cells: fn(Int, Written) -> Text) -> Text {
  var text = "Hole,{headings}"
  for i, row in rows { text.add("\n{row.hole()},{cells(i, row)}") }

  text
}

test "case changes nothing but the names, which are exported as they're first written" (
  rocks: List<Written>,
  assays: List<Written>,
  readings: List<Written>,
  collars: List<Written>,
) {
  texts = Pasted {
    rocks: table_of("From,To,Rock", rocks, (i, row) => "{i},{i + 1},{row.rock()}"),
    assays: table_of("From,To,Au", assays, (i, _) => "{i},{i + 1},{i}"),
    survey: table_of("Depth,Azimuth,Dip", readings, (i, _) => "{i},90,-{30 + i % 9}"),
    collar: table_of("East,North,RL", collars, (i, _) => "{i},0,0"),
  }

  var capitals = Pasted {}
  for kind in Kind.all { capitals.text_of(kind) = texts.text_of(kind).upper_ascii() }
  logged = rocks + assays
  named = if logged.is_empty() { readings + collars } else { logged }
  firsts = named.group_by(row => row.is_second_hole).values().map(rows => rows[0].hole())
  expect hole.read(texts).hole_names() == firsts
  if logged.is_empty() { return }

  basalt = rocks.first_where(row => not row.is_lost)?.rock() else ""
  for name in firsts {
    file = file_of(texts, name)
    expect file.upper_ascii() == file_of(capitals, name.upper_ascii()).upper_ascii()
    for line in lines_of(file) {
      expect line.text("HoleID") == name
      expect line.text("Rock") is "Lost core" | "Not logged" or line.text("Rock") == basalt
    }
  }
}

// A and B are as they were drawn, and C has one sample. The readings and the collars have their
// names in lower case.
fn pasted_program(first: Drawn, second: Drawn, setups: Map<Text, HoleSetup>) -> Pasted {
  var texts = Pasted {
    ..pasted_holes(first, second),
    survey: "Hole,Depth,Azimuth,Dip",
    collar: "Hole,East,North,RL",
  }

  texts.assays.add("\nC,1,2,BDL,7")
  for name, setup in setups {
    if setup.has_bad_row { texts.assays.add("\n{name},0,x,9,9") }
    if setup.has_readings { texts.survey.add("\n{name.lower_ascii()},0,90,-30") }
    texts.collar.add("\n{name.lower_ascii()},{if setup.has_collar { "500,600,700" } else { ",," }}")
  }

  texts
}

fn is_position(heading: Str) -> Bool { heading.cut('_').0 is "Mid" | "Top" | "Base" }

// A row of a hole's own file, as it should be under the grid's headings.
fn Line.on_grid(self) -> Line {
  cells = @cells.map((heading, cell) => match heading.strip_suffix("_offset") {
    some(plain) => (Text(plain), Text(""))
    none => (Text(heading), Text(cell))
  })

  Line { cells: Map.of_pairs(cells) }
}

fn check_totals(lines: [Line], holes: [program.Summary]) {
  for i, name in model.elements {
    total = totals.add_up(holes.map(summary => summary.measures), i)
    graded = lines.filter(line => line.text(name) != "")
    metal = graded.sum(line => counted(line.text(name), 5) * line.millimeters("{name}_sampled_m"))

    expect total.intervals == lines.size
    expect total.length == lines.sum(line => line.millimeters("Length"))
    expect total.sampled == lines.sum(line => line.millimeters("{name}_sampled_m"))
    expect 2 * (total.metal - metal).abs() <= total.sampled
  }
}

test "a program's file has each ticked hole's own rows once, in one frame, and the totals agree" (
  first: Drawn,
  second: Drawn,
  choices: Choices,
  drawn_setups: [HoleSetup; 3],
) {
  set_time_limit(120s)
  setups = Map.of([0, 1, 2], i => (Text(["A", "B", "C"][i]), drawn_setups[i]))
  (texts, settings) = (pasted_program(first, second, setups), choices.settings())
  tables = hole.read(texts)
  ticks = Ticks { unticked: Set.of(setups.filter((_, setup) => not setup.is_ticked).keys()) }
  ticked = tables.hole_names().filter(name => setups[name].is_ticked)
  holes = program.to_export(tables, ticks)
  expect holes.is_empty() == ticked.is_empty()
  if ticked.is_empty() { return }

  lines = lines_of(write_program(holes, settings, ','))
  own = ticked.flat_map(name => lines_of(file_of(texts, name, settings)))
  has_a_collar = ticked.any(name => setups[name].has_collar)
  expect lines == if has_a_collar { own.map(line => line.on_grid()) } else { own }

  // The collars are far from the origin, so an offset can be told from a position on the grid.
  for line in lines {
    for heading, cell in line.cells {
      if not is_position(heading) or cell.is_empty() { continue }
      expect (counted(cell, 3) < 100_000) == heading.ends_with("_offset")
    }
  }

  blank =
    lines.filter(line => line.cells.all((heading, cell) => not is_position(heading) or cell == ""))
  expect without_positions(holes) == Set.of(blank.map(line => line.text("HoleID"))).keys()
  check_totals(lines, program.summarize(texts, tables, settings).filter(it => ticked.has(it.name)))
}

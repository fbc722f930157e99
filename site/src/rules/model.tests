// A slow model of the pipeline, written from README.md, that decides one millimeter at a time. It
// shares the pipeline's types for its input, and none of its functions.
import ./cut { Leftover }
import ./lab { Conventions, Reported }
import ./overlay { Precedence }
import ./samples { Retests }
import ./settings { Settings }
import ./splits { Splitting }

// Depths are in a few steps of 70 mm, so that rows often overlap, and seldom line up with a cut.
const step = 70
type Start = Int where 0 <= it <= 11
type Extra = Int where 0 <= it <= 4

// A `repeat` has the depths of the row before it, and a `next` begins where that one ends.
type Place = at(Start, Extra) | repeat | next(Extra)

// A negative from -99 down would be read as not sampled.
type Amount = Int where 1 <= it <= 9_800_000

// So would -9, which is drawn as `missing`.
type Negative = Amount where it != 900_000

pub type Cell =
  | number(Amount)
  | zero
  | below(Amount)
  | bdl
  | negative(Negative)
  | above(Amount)
  | blank
  | missing

// SHL and SST are blended, QV and BIF are protected, and CL and GAP are lost.
pub table Code | text: Str {
  shale        | "SHL"
  sandstone    | "SST"
  vein         | "QV"
  ironstone    | "BIF"
  loss         | "CL"
  gap          | "GAP"
}

pub const elements: List<Text> = ["Au", "Cu"]

// Generated lists are mostly too short for the stages to have much to settle. So a table is drawn
// full, and then loses some of its rows, or all of them.
type Dropped = Int where 0 <= it <= 12
data Table<T> { drawn: [T; 12], dropped: Dropped }

fn Table.rows(self) -> [T] { @drawn[@dropped..] }

pub data Drawn { rocks: Table<(Place, Code)>, assays: Table<(Place, Cell, Cell)> }

pub data Choices {
  rock_overlaps: Precedence,
  conventions: Conventions,
  gold_limit: Amount?,
  retests: Retests,
  sample_overlaps: Precedence,
  extra_length: u8,
  leftover: Leftover,
  splitting: Splitting,
}

fn Choices.length(self) -> Int { 100 + Int(@extra_length) }

pub fn Choices.settings(self) -> Settings {
  var chosen = Settings {
    rock_overlaps: @rock_overlaps,
    conventions: @conventions,
    retests: @retests,
    sample_overlaps: @sample_overlaps,
    length: @length(),
    leftover: @leftover,
    splitting: @splitting,
  }

  chosen.roles["SHL"] = :blended
  chosen.roles["SST"] = :blended
  chosen.roles["GAP"] = :lost
  if @gold_limit is some(limit) { chosen.limits["Au"] = limit }
  chosen
}

pub data Row<T> { line: Size, from: Int, to: Int, value: T }

fn placed<T: Copy>(drawn: [(Place, T)]) -> List<Row<T>> {
  var rows = List<Row<T>>(), from = 0, to = step
  for (place, value) in drawn {
    (from, to) = match place {
      :at(start, extra) => (start * step, (start + extra + 1) * step)
      :repeat => (from, to)
      :next(extra) => (to, to + (extra + 1) * step)
    }

    rows.push(Row { line: rows.size + 2, from, to, value })
  }

  rows
}

pub fn Drawn.rock_rows(self) -> List<Row<Code>> { placed(@rocks.rows()) }

pub fn Drawn.assay_rows(self, element: Str) -> List<Row<Cell>> {
  placed(
    @assays.rows()
      .map(((place, gold, copper)) => (place, if element == "Au" { gold } else { copper }))
  )
}

pub fn Cell.reported(self) -> Reported {
  match self {
    :number(amount) => :number(amount)
    :zero => :number(0)
    :below(limit) => :below(limit)
    :bdl => :below(none)
    :negative(limit) => :negative(limit)
    :above(limit) => :above(limit)
    :blank | :missing => :absent
  }
}

// The row that counts at a depth.
fn winner<T: Copy>(rows: [Row<T>], depth: Int, precedence: Precedence) -> Row<T>? {
  here = rows.filter(row => row.from <= depth < row.to).sorted_by(row => row.line)
  match precedence {
    :later => here.last()
    :earlier => here.first()
    :shorter => here.reversed().min_by(row => row.to - row.from)
  }
}

data Value { grade: Int, is_plain: Bool = false, is_over_range: Bool = false }

fn limit_in(cell: Cell, conventions: Conventions) -> Int? {
  match cell {
    :below(limit) => limit
    :negative(limit) if conventions.is_negative_below_detection => limit
    else => none
  }
}

fn value_of(cell: Cell, conventions: Conventions, bdl_limit: Int?) -> Value? {
  if cell is :number(grade) { return Value { grade, is_plain: true } }
  if cell is :zero and conventions.is_zero_a_result { return Value { grade: 0, is_plain: true } }
  if cell is :above(grade) { return Value { grade, is_over_range: true } }
  limit = if cell is :bdl { bdl_limit } else { try limit_in(cell, conventions) }
  match conventions.substitute {
    :zero => Value { grade: 0 }
    :limit => Value { grade: try limit }
    :half => Value { grade: (try limit + 1) / 2 }
  }
}

fn is_passed_over(value: Value, tests: [Value]) -> Bool {
  highest_number = tests.filter(it => it.is_plain).map(it => it.grade).max() else -1
  highest_limit = tests.filter(it => it.is_over_range).map(it => it.grade).max() else -1
  value.is_over_range and (highest_number >= value.grade or highest_limit > value.grade)
}

// One row stands for all that have the same depths.
fn after_retests(tests: [Row<Value>], retests: Retests) -> Row<Value> {
  answers = tests.filter(row => not is_passed_over(row.value, tests.map(other => other.value)))
  last = answers.last() else panic("the highest test is never passed over")
  mean = F64(answers.sum(row => row.value.grade)) / F64(answers.size)
  match retests {
    :first => answers[0]
    :latest => last
    :average => Row {
      ..last,
      value: Value {
        grade: mean.round().to_int() else panic("it's small"),
        is_over_range: answers.any(row => row.value.is_over_range),
      },
    }
  }
}

fn samples_of(drawn: Drawn, element: Str, choices: Choices) -> List<Row<Value>> {
  rows = drawn.assay_rows(element)
  lowest = rows.filter_map(row => limit_in(row.value, choices.conventions)).min()
  bdl_limit: Int? = if element == "Au" and choices.gold_limit is some(given) {
    given
  } else {
    lowest
  }

  tests = rows.filter_map(row => Row {
    line: row.line,
    from: row.from,
    to: row.to,
    value: try value_of(row.value, choices.conventions, bdl_limit),
  })

  tests.map(
    row => after_retests(
      tests.filter(other => (other.from, other.to) == (row.from, row.to)),
      choices.retests,
    )
  )
}

pub fn is_lost(code: Code?) -> Bool { code == :loss or code == :gap }

fn is_protected(code: Code?) -> Bool { code == :vein or code == :ironstone }

pub fn keeps_protected_rock_apart(codes: [Code?]) -> Bool {
  guarded = codes.first_where(code => is_protected(code)) else return true
  codes.all(code => code == guarded or is_lost(code))
}

// Millimeters with the same label may share an interval. Lost core takes the label of the core
// around it, if that's the same on both sides.
fn labels(codes: [Code?]) -> List<Text> {
  own: List<Text> = codes.map(code => if is_lost(code) {
    "lost"
  } else if is_protected(code) {
    code?.text else ""
  } else {
    "blend"
  })

  List.filled_by(own.size, at => {
    above = own[..=at].last_where(label => label != "lost") else "lost"
    below = own[at..].first_where(label => label != "lost") else "lost"
    if above == below { Text(above) } else { Text("lost") }
  })
}

fn lengths(whole: Int, choices: Choices) -> List<Int> {
  var parts = List.filled(whole / choices.length(), choices.length())
  spare = whole % choices.length()
  if spare == 0 { return parts }
  if choices.leftover == :keep or parts.is_empty() or 2 * spare >= choices.length() {
    parts.push(spare)
  } else {
    parts[parts.size - 1] += spare
  }

  if choices.leftover == :spread {
    // The millimeters are dealt out again, like cards.
    parts.fill(0)
    for dealt in 0..whole { parts[dealt % parts.size] += 1 }
  }

  parts
}

// A column has the sample that each millimeter takes its grade from, for one element.
type Column = List<Row<Value>?>

// For each depth from the top of the hole to its base, the lines of the samples that give their
// grade to some core above it and to some below.
type Around = List<List<Size>>

fn samples_around(column: Column) -> Around {
  lines = column.map(sample => sample?.line)
  var around = List.filled(lines.size + 1, List<Size>())
  for line in Set.of(lines.filter_map(it => it)) {
    var above = 0, below = lines.count(it => it == line)
    for at, here in lines {
      if above > 0 and below > 0 { around[at].push(line) }
      if here == line { (above, below) = (above + 1, below - 1) }
    }
  }

  around
}

fn nearest_clear(cut: Int, arounds: [Around]) -> Int {
  var distance = 0
  loop {
    for at in [cut - distance, cut + distance] {
      if arounds.all(around => around[at].is_empty()) { return at }
    }

    distance += 1
  }
}

// Where the intervals end, counting from the top of the hole.
fn cuts(labeled: [Text], arounds: [Around], choices: Choices) -> List<Int> {
  var found = Set<Int>(), start = 0
  for end in 1..=labeled.size {
    if end < labeled.size and labeled[end] == labeled[start] { continue }
    for part in lengths(end - start, choices) {
      start += part
      stays = choices.splitting == :allowed or start == end
      found.add(if stays { start } else { nearest_clear(start, arounds) })
    }
  }

  found.keys().filter(at => at > 0).sorted()
}

// `split` has the lines of the samples that the interval's base is inside.
pub data Weight { sampled: Int, metal: Int, is_over_range: Bool, split: List<Size> }

// `codes` has the rock of each millimeter, and `weights` has one for each element.
pub data Interval { from: Int, to: Int, codes: List<Code?>, weights: List<Weight> }

pub fn Interval.lost(self) -> Int { @codes.count(code => is_lost(code)) }

fn weight(column: Column, around: Around, start: Int, end: Int) -> Weight {
  found = column[start..end].filter_map(sample => sample?.value)
  Weight {
    sampled: found.size,
    metal: found.sum(value => value.grade),
    is_over_range: found.any(value => value.is_over_range),
    split: around[end],
  }
}

pub fn intervals(drawn: Drawn, choices: Choices) -> List<Interval> {
  rocks = drawn.rock_rows()
  depths = rocks.flat_map(row => [row.from, row.to])
    + drawn.assay_rows("Au").flat_map(row => [row.from, row.to])
  top = depths.min() else return []
  length = (depths.max() else top) - top
  codes = List.filled_by(length, at => winner(rocks, top + at, choices.rock_overlaps)?.value)
  columns = elements.map(element => {
    sampled = samples_of(drawn, element, choices)
    List.filled_by(length, at => if is_lost(codes[at]) {
      none
    } else {
      winner(sampled, top + at, choices.sample_overlaps)
    })
  })

  arounds = columns.map(column => samples_around(column))
  var found = List<Interval>(), start = 0
  for end in cuts(labels(codes), arounds, choices) {
    found.push(Interval {
      from: top + start,
      to: top + end,
      codes: codes[start..end],
      weights: List.filled_by(columns.size, i => weight(columns[i], arounds[i], start, end)),
    })

    start = end
  }

  found
}

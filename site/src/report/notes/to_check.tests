import ../../rules/core
import ../../rules/lab { Conventions }
import ../../rules/samples { Retests }

// A hole that has only these rows of assays, under the headings From, To and Au.
data Gold { profile: Profile, notes: List<Note> }

fn gold_from(rows: [Text], chosen: Settings) -> Gold? {
  elements = hole.read(Pasted { assays: "From,To,Au\n{rows.join("\n")}" }).hole("").elements
  profile = (try pipeline.run([], elements, chosen)).profiles[0]
  Gold { notes: about_element(elements[0], profile, chosen), profile }
}

// Each result is of a meter of its own, and the stages are as they start.
fn about_gold(results: [Text]) -> List<Text> {
  rows = List.filled_by(results.size, i => "{i},{i + 1},{results[i]}")
  (gold_from(rows, settings.starting) else panic("it has rows")).notes.map(note => note.text)
}

expect about_gold(["<0.01", "BDL", "0.01", "NS"]).is_empty()

expect about_gold(["0", "1", "0"])
  == ["Au is exactly 0 in 2 rows. If that means it wasn't sampled, say so in stage 2."]

expect about_gold(["BDL"]) == [
  "Au is below an unknown limit in 1 row. That counts as unsampled until you give the limit in stage 2.",
]

expect about_gold(["0.2", each("-5", "<9")]) == [
  "Au has a detection limit above most of its results in 1 row. Is that a code for something else?",
]

expect about_gold([">10"]) == ["Au at 0–1 m is over range. It counts as 10, which is too low."]

fn about_one_sample(results: [Text], chosen: Settings) -> List<Text> {
  gold = gold_from(results.map(result => "0,1,{result}"), chosen) else panic("it has rows")
  disputed_retests(gold.profile).map(note => note.text)
}

fn choosing(retests: Retests) -> Settings { Settings { ..settings.starting, retests } }

expect about_one_sample(["0.8", ">100"], choosing(:first)) == [
  "Au at 0–1 m has a lower result beside one that's over range: 0.8, then >100. It counts as 0.8.",
]

test "a test that was passed over is still noted, if the sample ends up under its limit" {
  expect about_one_sample([">10", "25", "5"], choosing(:latest)).size == 1
  expect about_one_sample([">10", "25", "5"], choosing(:first)).is_empty()
}

test "a trace is lower than an over-range test, even where both count as the same limit" {
  chosen = Settings { ..settings.starting, conventions: Conventions { substitute: :limit } }

  expect about_one_sample([">10", "<10"], chosen).size == 1
}

// There are few grades, so that tests often tie.
type Amount = Int where 1 <= it <= 4
type Retest = number(Amount) | below(Amount) | above(Amount)

test "an over-range test never gives way to a lower one without a note to check" (
  tests: List<Retest>,
  retests: Retests,
) {
  rows = tests.map(retest => match retest {
    :number(grade) => "0,1,{grade}"
    :below(limit) => "0,1,<{2 * limit}"
    :above(limit) => "0,1,>{limit}"
  })

  gold = gold_from(rows, choosing(retests)) else return
  is_noted = gold.notes.any(note => note.level == :to_check and note.text.contains("lower result"))

  limit =
    tests.filter_map(it => if it is :above(floor) { some(Int(floor)) } else { none }).max() else 0
  is_reached = tests.any(it => it is :number(grade) and grade >= limit)
  has_lower = tests.any(it => it is :number(grade) | :below(grade) and grade <= limit)
  has_given_way = gold.profile.settled[0].grade < limit * core.grade_scale
  expect is_noted == (has_given_way or (has_lower and not is_reached))
}

fn about_readings(rows: Str) -> List<Text> {
  drilled =
    hole.read(Pasted { survey: "Depth,Azimuth,Dip\n{rows}", collar: "X,Y,Z\n1,2,3" }).hole("")
  about_course(drilled, drilled.course(settings.starting), 100_000).map(note => note.text)
}

expect about_readings("0,0,-60\n90,0,-45").is_empty()

expect about_readings("")
  == ["This hole has no direction readings, so its intervals have no positions."]

expect about_readings("60,0,-60\n90,0,-45") == ["The hole turns 15° at 60–90 m."]

expect about_readings("90,0,60")
  == ["The hole goes upward. If it shouldn't, change the sign of a dip in stage 5."]

expect about_readings("30,0,0") == ["The last 70 m has no readings, and is taken to be straight."]
expect about_readings("90,0,-60\n90,5,-60") == ["This replaces an earlier reading at 90 m."]

test "a table that may be another hole's is pointed out" {
  texts = Pasted {
    rocks: "Hole,From,To,Rock\nA,0,1,QV\nB,0,1,QV",
    assays: "From,To,Au\n0,1,1",
    collar: example.collar,
  }

  expect about_tables(texts, hole.read(texts), "A").map(note => (note.source, note.text)) == [
    (Kind.collar, Text("This table is still the example's.")),
    (Kind.assays, Text("This table names no holes, so all of it is taken to be A.")),
  ]
}

test "two collars for one hole are pointed out" {
  texts = Pasted { assays: "From,To,Au\n0,1,1", collar: "X,Y,Z\n1,2,3\n4,5,6" }

  expect about_tables(texts, hole.read(texts), "").map(note => note.text)
    == ["This hole has several collars, and the last is used."]
}

test "the example's rock log isn't used for someone's own assays without a word" {
  texts = Pasted { ..example, assays: "From,To,Au\n0,30,1" }

  expect about_tables(texts, hole.read(texts), "KGD042").map(note => note.source)
    == [Kind.rocks, :survey, :collar]
}

test "whichever tables are someone's own, the example's others are pointed out" (
  replaced: List<Kind>,
) {
  own = Pasted {
    rocks: "From,To,Rock\n0,1,QV",
    assays: "From,To,Au\n0,1,1",
    survey: "Depth,Azimuth,Dip\n0,90,-60",
    collar: "East,North,RL\n1,2,3",
  }

  var texts = copy example
  for kind in replaced { texts.text_of(kind) = own.text_of(kind) }
  expect about_tables(texts, hole.read(texts), "KGD042").map(note => note.source)
    == Kind.all.filter(kind => not replaced.is_empty() and not replaced.has(kind))
}

test "trying a change to one of the example's tables doesn't make it someone's own" {
  var texts = copy example
  texts.text_of(each(Kind.all)).add("\n")

  expect about_tables(texts, hole.read(texts), "KGD042").is_empty()
}

type Number = Int where 1 <= it <= 8

fn rows_for(holes: [Number], rest: Str) -> Text {
  holes.map(number => "\nDD{number},{rest}").join("")
}

test "wherever the rock log and the assays disagree about the holes, a note says so" (
  logged: List<Number>,
  assayed: List<Number>,
) {
  texts = Pasted {
    rocks: "Hole,From,To,Rock{rows_for(logged, "0,1,QV")}",
    assays: "Hole,From,To,Au{rows_for(assayed, "0,1,1")}",
  }

  strangers =
    Set.of(assayed.filter(number => not logged.is_empty() and not logged.has(number))).keys()
  for number in Set.of(logged + assayed) {
    found = about_tables(texts, hole.read(texts), "DD{number}")
    (linked, others) =
      (found.filter(note => note.line is not none), found.filter(note => note.line is none))

    expect found.all(note => note.level == :to_check and note.source == :assays)
    expect others.size == if assayed.has(number) { 0 } else { 1 }
    expect linked.size == min(1, strangers.size)
    for note in linked {
      expect note.text.starts_with("{strangers.size} hole")
      expect note.line == assayed.find(strangers[0]).map(row => row + 2)
      for i, stranger in strangers { expect note.text.contains("DD{stranger}") == (i < 5) }
    }
  }
}

test "a rock log that names no holes is doubted just when its top is logged twice" (
  tops: List<Number>,
) {
  rows = tops.map(top => "\nDD1,{top},9,QV").join("")
  heading = each("Name", "HoleID")
  texts = Pasted { rocks: "{heading},From,To,Rock{rows}", assays: "From,To,Au\n0,1,1" }
  is_doubted = about_tables(texts, hole.read(texts), "DD1")
    .any(note => note.level == :to_check and note.text.contains("several holes"))

  expect is_doubted
    == (heading == "Name" and tops.sorted() is [first, second, ..] and first == second)
}

test "only the first five holes that the rock log lacks are named" {
  texts = Pasted {
    rocks: "Hole,From,To,Rock\nDD1,0,1,QV",
    assays: "Hole,From,To,Au{rows_for([1, 8, 2, 8, 3, 4, 5, 6, 7], "0,1,1")}",
  }

  expect about_tables(texts, hole.read(texts), "DD1").map(note => note.text) == [
    "7 holes of the assays aren't in the rock log: DD8, DD2, DD3, DD4, DD5 and 2 more. Is a name mistyped?",
  ]
}

test "case makes no hole a stranger, and only one hole's own spellings of a rock are pointed out" {
  texts = Pasted {
    rocks: "Hole,From,To,Rock\na,0,1,Mb\nb,0,1,MB\nA,1,2,Mb\nA,2,3,mb\nA,3,4,MB",
    assays: "Hole,From,To,Au\nA,0,1,1\nB,0,1,1\nc,0,1,1\nC,1,2,1",
  }

  stranger = "1 hole of the assays isn't in the rock log: c. Is a name mistyped?"
  expect about_tables(texts, hole.read(texts), "b").map(note => note.text) == [stranger]
  expect about_tables(texts, hole.read(texts), "a").map(note => "{note.line else 0}: {note.text}")
    == ["4: {stranger}", "5: This hole's rock log has Mb and mb and MB, which count as one rock."]
}

// Compares the pipeline with a slow model that decides one millimeter at a time.
import ./lab { Reported }

type Step = Int where 0 <= it <= 9
type Code = shale | vein | loss
data Row<T> { start: Step, extra: Step, value: T }

// Depths are in steps of 70 mm, so that they seldom line up with the intervals.
fn Row.span(self) -> Span { Span { from: @start * 70, to: (@start + @extra + 1) * 70 } }

// The code of the shortest row that has this depth, or of the last of those.
fn code_at(rocks: [Row<Code>], depth: Int) -> Code? {
  rocks.reversed().filter(row => row.span().has(depth)).min_by(row => row.extra)?.value
}

// The last result that has this depth.
fn grade_at(rocks: [Row<Code>], grades: [Row<u8?>], depth: Int) -> u8? {
  if code_at(rocks, depth) == :loss { return none }
  grades.filter(row => row.span().has(depth)).filter_map(row => row.value).last()
}

test "every interval agrees with the model" (
  rocks: List<Row<Code>>,
  grades: List<Row<u8?>>,
  leftover: cut.Leftover,
  extra_length: u8,
) {
  set_time_limit(120s)
  var settings = Settings { length: 100 + Int(extra_length), leftover }
  settings.roles["shale"] = :blended
  settings.roles["loss"] = :lost
  units = List.filled_by(rocks.size, i => Unit {
    line: i,
    span: rocks[i].span(),
    code: rocks[i].value.name,
  })

  assays = List.filled_by(grades.size, i => {
    reported: Reported = if grades[i].value is some(grade) { :number(grade) } else { :absent }
    Assay { line: i, span: grades[i].span(), reported }
  })

  recut = run(units, [Element { name: "Au", assays }], settings) else return

  for i, interval in recut.intervals.bands {
    var sampled = 0, lost = 0, metal = 0, vein = 0
    for depth in interval.span.from..interval.span.to {
      if code_at(rocks, depth) == :loss { lost += 1 }
      if code_at(rocks, depth) == :vein { vein += 1 }
      if grade_at(rocks, grades, depth) is some(grade) {
        sampled += 1
        metal += grade
      }
    }

    expect recut.profiles[0].tallies[i] == Tally { sampled, lost, metal }
    expect vein == 0 or vein + lost == interval.span.length()
  }
}

test "samples beyond the rock log lengthen the hole, and keep their metal" {
  unit = Unit { line: 2, span: Span { from: 1000, to: 3000 }, code: "BIF" }
  assay = Assay { line: 2, span: Span { from: 2000, to: 4000 }, reported: :number(7) }
  recut =
    run([unit], [Element { name: "Fe", assays: [assay] }], Settings {}) else panic("it has rows")

  expect recut.intervals.bands.map(band => (band.span.from, band.span.to))
    == [(1000, 3000), (3000, 4000)]
  expect recut.profiles[0].tallies.map(tally => tally.metal) == [7000, 7000]
}

test "BDL takes the hole's lowest limit, unless another has been chosen" {
  reports: List<Reported> = [:below(50), :negative(20), :below(none), :number(3)]
  assays = reports.map(reported => Assay { line: 2, span: Span { from: 0, to: 1 }, reported })
  gold = Element { name: "Au", assays }
  var settings = Settings {}
  expect usual_limit(gold, settings) == 20

  settings.limits["Au"] = 80
  expect usual_limit(gold, settings) == 80
}

fn assayed(grade: Grade) -> Core {
  :assayed(Sample { span: Span { from: 0, to: 1 }, grade, basis: :measured, lines: [] })
}

// There's a meter each of grade 200, no assay, lost core and grade 800.
fn four_meters() -> Strip<Core> {
  var core = strip.starting_at<Core>(0)
  for piece in [assayed(200), :unsampled, :lost, assayed(800)] {
    core.add(core.bottom + 1000, piece)
  }

  core
}

test "grades are weighted by the lengths that were sampled" {
  tally = weigh(four_meters(), Span { from: 250, to: 3250 })

  expect tally == Tally { sampled: 1000, lost: 1000, metal: 750 * 200 + 250 * 800 }
  expect tally.grade() == 350
}

expect weigh(four_meters(), Span { from: 900, to: 3000 }).grade() == 200
expect weigh(four_meters(), Span { from: 1000, to: 3000 }).grade() is none

expect Tally { sampled: 4, lost: 0, metal: 5 }.grade() == 1
expect Tally { sampled: 4, lost: 0, metal: 6 }.grade() == 2

test "the deepest hole can be pure metal" {
  var core = strip.starting_at<Core>(0)
  core.add(span.deepest, assayed(richest))

  expect weigh(core, Span { from: 0, to: span.deepest }).grade() == richest
}

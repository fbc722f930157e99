import ./lab { Reported }
import ./model { Choices, Drawn, Row }

fn span_of<T>(row: Row<T>) -> Span { Span { from: row.from, to: row.to } }

fn recut_of(drawn: Drawn, choices: Choices) -> Recut? {
  units =
    drawn.rock_rows().map(row => Unit { line: row.line, span: span_of(row), code: row.value.text })
  elements = model.elements.map(name => Element {
    name,
    assays: drawn.assay_rows(name)
      .map(row => Assay { line: row.line, span: span_of(row), reported: row.value.reported() }),
  })

  run(units, elements, choices.settings())
}

test "every cut and every tally agrees with the model" (drawn: Drawn, choices: Choices) {
  set_time_limit(120s)
  expected = model.intervals(drawn, choices)
  recut = recut_of(drawn, choices) else {
    expect expected.is_empty()
    return
  }

  expect recut.intervals.bands.map(band => (Int(band.span.from), Int(band.span.to)))
    == expected.map(interval => (interval.from, interval.to))
  expect recut.profiles.map(profile => profile.name) == model.elements
  for i, interval in expected {
    for element, weight in interval.weights {
      expect recut.profiles[element].tallies[i]
        == Tally { sampled: weight.sampled, lost: interval.lost(), metal: weight.metal }
    }

    expect model.keeps_protected_rock_apart(interval.codes)
  }

  for element, profile in recut.profiles {
    expect splits.split_samples(profile.core, recut.intervals).size
      == Set.of(expected.flat_map(interval => interval.weights[element].split)).size
  }
}

test "samples beyond the rock log lengthen the hole, and keep their metal" {
  unit = Unit { line: 2, span: Span { from: 1000, to: 3000 }, code: "BIF" }
  assay = Assay { line: 2, span: Span { from: 2000, to: 4000 }, reported: :number(7) }
  recut =
    run([unit], [Element { name: "Fe", assays: [assay] }], Settings {}) else panic("it has rows")

  expect recut.intervals.bands.map(band => (band.span.from, band.span.to))
    == [(1000, 3000), (3000, 4000)]
  expect recut.profiles[0].tallies.map(tally => tally.metal) == [7000, 7000]
}

test "BDL takes the hole's lowest limit, unless another has been chosen" {
  reports: List<Reported> = [:below(50), :negative(20), :below(none), :number(3)]
  assays = reports.map(reported => Assay { line: 2, span: Span { from: 0, to: 1 }, reported })
  gold = Element { name: "Au", assays }
  var settings = Settings {}
  expect usual_limit(gold, settings) == 20

  settings.limits["Au"] = 80
  expect usual_limit(gold, settings) == 80
}

fn assay(line: Size, from: span.Depth, to: span.Depth, reported: Reported) -> Assay {
  Assay { line, span: Span { from, to }, reported }
}

// The grade that counts, after these tests of the same meter.
fn retested(reports: [Reported], retests: Retests) -> List<Int> {
  assays = List.filled_by(reports.size, i => assay(i + 2, 0, 1000, reports[i]))
  settle_retests(interpret_all(assays, Conventions {}, none), retests).map(sample => sample.grade)
}

expect retested([:number(10), :number(20), :number(60)], :latest) == [60]
expect retested([:number(10), :number(20), :number(60)], :first) == [10]
expect retested([:number(10), :number(20), :number(62)], :average) == [31]
expect retested([:below(10), :number(15)], :average) == [10]
expect retested([:number(10), :absent], each(Retests.all)) == [10]
expect retested([:absent, :absent], each(Retests.all)).is_empty()
expect retested([:above(10), :number(14)], each(Retests.all)) == [14]
expect retested([:above(100), :above(10)], each(Retests.all)) == [100]

// The hole is 10 mm long, and the core from 7 to 8 was lost.
fn laid_out(assays: [Assay], precedence: Precedence, retests: Retests = :latest) -> Text {
  var log = strip.starting_at<Rock?>(0)
  log.add(7, none)
  log.add(8, Rock { code: "CL", role: :lost })
  log.add(10, none)
  samples = settle_retests(interpret_all(assays, Conventions {}, none), retests)
  lay_out(samples, precedence, log).bands
    .map(band => match band.value {
      :assayed(sample) => "{sample.grade}".repeat(band.span.length())
      :unsampled => ".".repeat(band.span.length())
      :lost => "_".repeat(band.span.length())
    })
    .join("")
}

expect laid_out([assay(2, 5, 10, :number(3))], each(Precedence.all)) == ".....33_33"
expect laid_out([assay(2, 0, 3, :number(1)), assay(3, 2, 6, :number(2))], :later) == "112222._.."
expect laid_out([assay(2, 0, 3, :number(1)), assay(3, 2, 6, :number(2))], :shorter) == "111222._.."

test "an average stands where its last test does, when it overlaps another sample" {
  assays: List<Assay> = [
    assay(2, 0, 3, :number(1)), assay(3, 2, 6, :number(5)), assay(4, 0, 3, :number(3)),
  ]

  expect laid_out(assays, :later, retests: :average) == "222555._.."
  expect laid_out(assays, :earlier, retests: :average) == "225555._.."
}

// A row with no result doesn't hide one that has a result.
expect laid_out([assay(2, 0, 3, :number(1)), assay(3, 2, 6, :absent)], :later) == "111...._.."

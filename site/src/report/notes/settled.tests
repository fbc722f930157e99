import ../../rules/pipeline
import ../../rules/settings
import ../../tables/pasted { Pasted }
import ../hole

type Top = Int where 0 <= it <= 3

test "each retested sample's note has its own tests and grade, wherever its rows are" (
  tops: List<Top>,
) {
  // Each row's grade is its line, so the latest test of a sample is known by its last line.
  lines = List.filled_by(tops.size, i => i + 2)
  rows = lines.map(line => "\n{tops[line - 2]},{tops[line - 2] + 1},{line}").join("")
  elements = hole.read(Pasted { assays: "From,To,Au{rows}" }).hole("").elements
  recut = pipeline.run([], elements, settings.starting) else return
  expected = lines
    .group_by(line => tops[line - 2])
    .filter((_, own) => own.size > 1)
    .map((top, own) => {
      tested = own.map(line => "{line}").join(", then ")
      "Au at {top}–{top + 1} m was {tested}. It counts as {own[own.size - 1]}."
    })

  expect retests(recut.profiles[0]).map(note => note.text) == expected
}

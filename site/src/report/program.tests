import ../helpers { three_holes }
import ../rules/settings

fn summaries(texts: Pasted) -> List<Summary> {
  summarize(texts, hole.read(texts), settings.starting)
}

fn figures_of(holes: [Summary]) -> Text {
  total = totals.add_up(holes.map(summary => summary.measures), 0)
  "{total.length} {total.intervals} {total.sampled} {total.metal / 1000} {total.mean() else -1}"
}

test "each hole has its own figures, and their mean is weighted by sampled length" {
  holes = summaries(three_holes)

  expect holes.map(summary => "{summary.name} {figures_of([summary])}")
    == ["B2 4000 2 3000 401000 133667", "A1 2000 1 2000 1010000 505000", "C3 2000 1 0 0 -1"]
  expect figures_of(holes) == "8000 4 5000 1411000 282200"
}

test "a hole that has neither readings nor a collar is said to have no readings" {
  holes = summaries(Pasted {
    rocks: "Hole,From,To,Rock\nA,0,1,QV\nB,0,1,QV\nC,0,1,QV\nD,0,1,QV",
    survey: "Hole,Depth,Azimuth,Dip\nA,0,0,-90\nB,0,0,-90",
    collar: "Hole,East,North,RL\nA,1,2,3\nB,,,\nC,1,2,3",
  })

  expect holes.map(summary => summary.placing) == [:on_grid, :no_collar, :no_readings, :no_readings]
}

test "holes that were only surveyed have nothing to measure" {
  holes = summaries(Pasted { survey: three_holes.survey })

  expect holes.size == 3 and figures_of(holes) == "0 0 0 0 -1"
}

test "a table that names no holes stops the export, unless it has no rows" {
  kind = each(Kind.all)
  var texts = copy three_holes
  texts.text_of(kind) = texts.text_of(kind).replace("HoleID", "Name")
  expect hole.read(texts).naming_no_hole() == [kind]
  expect to_export(hole.read(texts), Ticks {}).is_empty()

  texts.text_of(kind) = texts.text_of(kind).cut('\n').0
  expect hole.read(texts).naming_no_hole().is_empty()
  expect to_export(hole.read(texts), Ticks {}).size >= 2
}

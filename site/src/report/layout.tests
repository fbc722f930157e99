const scale = Scale { whole: Span { from: 10_500, to: 20_000 }, pixels_per_meter: 20.0 }

expect scale.y(12_000) == 30.0
expect [-5.0, 30.0, 999.0].map(y => Int(scale.depth_at(y))) == [10_500, 12_000, 19_999]
expect scale.ticks(scale.whole) == [12_000, 14_000, 16_000, 18_000, 20_000]
expect scale.ticks(Span { from: 10_500, to: 10_600 }).is_empty()

expect Gauge { most: 800 }.percent(200) == 25.0
expect Gauge { most: 0 }.percent(0) == 0.0
expect Gauge { most: 800, is_logarithmic: true }.percent(800).round() == 100.0
expect [0, 3, 30, 100].map(grade => Gauge { most: 100 }.heat(grade)) == [0, 1, 4, 5]

test "rows that overlap are side by side, and the rest have the full width" (
  drawn: List<(u8, u8)>,
) {
  spans = drawn.map(((from, extra)) => Span { from, to: Int(from) + extra + 1 })
  placed = lanes(spans)
  for i, own in spans {
    expect placed[i].index < placed[i].count
    expect (placed[i].count == 1) == (spans.count(other => other.overlaps(own)) == 1)
    for j in 0..i {
      if spans[j].overlaps(own) {
        expect placed[j].index != placed[i].index and placed[j].count == placed[i].count
      }
    }
  }
}

const scale = Scale { whole: Span { from: 10_500, to: 20_000 }, pixels_per_meter: 20.0 }

expect scale.y(12_000) == 30.0
expect [-5.0, 30.0, 999.0].map(y => Int(scale.depth_at(y))) == [10_500, 12_000, 19_999]
expect scale.ticks(scale.whole) == [12_000, 14_000, 16_000, 18_000, 20_000]
expect scale.ticks(Span { from: 10_500, to: 10_600 }).is_empty()

expect Gauge { most: 800 }.percent(200) == 25.0
expect Gauge { most: 0 }.percent(0) == 0.0
expect Gauge { most: 800, is_logarithmic: true }.percent(800).round() == 100.0
expect [0, 3, 30, 100].map(grade => Gauge { most: 100 }.heat(grade)) == [0, 1, 4, 5]

test "rows that overlap are side by side as far as they fit, and the rest have the full width" (
  drawn: List<(u8, u8)>,
) {
  spans = drawn.map(((from, extra)) => Span { from, to: Int(from) + extra + 1 })
  placed = lanes(spans)
  kept = List.filled_by(spans.size, i => i).filter(i => placed[i] is not none).map(i => spans[i])
  for i, own in spans {
    lane = placed[i] else {
      expect kept.count(other => other.has(own.from)) == most_lanes
      continue
    }

    expect lane.index < lane.count <= most_lanes
    expect (lane.count == 1) == (kept.count(other => other.overlaps(own)) == 1)
    for j in 0..i {
      if spans[j].overlaps(own) and placed[j] is some(beside) {
        expect beside.index != lane.index and beside.count == lane.count
      }
    }
  }
}

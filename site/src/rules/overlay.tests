type Small = Int where 0 <= it <= 12

// Each row's value is its line.
fn ranked(rows: [(Depth, Depth)], precedence: Precedence) -> List<Layer<Int>> {
  List.filled_by(rows.size, i => {
    span = Span { from: rows[i].0, to: rows[i].1 }
    Layer { span, rank: precedence.rank(span, i + 1), value: i + 1 }
  })
}

fn flatten(rows: [(Depth, Depth)], precedence: Precedence) -> Text {
  overlay(ranked(rows, precedence), Span { from: 0, to: 20 }).bands
    .map(band => "{band.span.from}-{band.span.to}:{band.value?.value else 0}")
    .join(" ")
}

expect flatten([], :later) == "0-20:0"
expect flatten([(2, 10), (8, 15)], :later) == "0-2:0 2-8:1 8-15:2 15-20:0"
expect flatten([(2, 10), (8, 15)], :earlier) == "0-2:0 2-10:1 10-15:2 15-20:0"

// A narrow vein shows through the unit around it, even if it was logged first.
expect flatten([(5, 6), (0, 20)], :shorter) == "0-5:2 5-6:1 6-20:2"
expect flatten([(0, 20), (0, 20)], :shorter) == "0-20:2"

// A row that loses doesn't split the one that covers it.
expect flatten([(5, 6), (0, 20)], :later) == "0-20:2"

test "each millimeter goes to the row that a person would pick" (
  drawn: List<(Small, Small)>,
  precedence: Precedence,
) {
  rows: List<(Depth, Depth)> = drawn.map(((from, extra)) => (from, from + extra + 1))
  flattened = overlay(ranked(rows, precedence), Span { from: 0, to: 25 })
  for depth in 0..25 {
    var picked: Int? = none, picked_length = 0
    for i, (from, to) in rows {
      if depth < from or depth >= to { continue }
      takes_over = match precedence {
        :later => true
        :earlier => false
        :shorter => to - from <= picked_length
      }

      if picked is none or takes_over { (picked, picked_length) = (i + 1, to - from) }
    }

    found = flattened.bands.filter(band => band.span.has(depth))
    expect found.map(band => band.value?.value) == [picked]
  }
}

import ./sheet { spans }

type Name = Int where 0 <= it <= 4

test "each row goes to the hole that it names in any case, in the table's order" (
  named: List<Name>,
) {
  spellings: List<Text> = ["a", "A", "b", "B", ""]
  rows = List.filled_by(named.size, i => "\n{spellings[named[i]]},{i},{i + 1}")
  found = spans("Hole,From,To{rows.join("")}")
  for asked in 0..4 {
    own = List.filled_by(named.size, i => i).filter(i => named[i] / 2 == asked / 2)
    expect found.rows_of(spellings[asked]).map(span => span.0 / 1000) == own
  }

  expect found.rows_of("").is_empty() and not found.names_no_hole()
}

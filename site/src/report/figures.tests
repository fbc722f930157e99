import ../rules/span { Depth }
import ../tables/cells

// The model's holes are short and poor, so these try the whole range of depths and grades.
test "any depth that's written reads back exactly" (depth: Depth) {
  expect meters(depth).replace(".", "").to_int() == Int(depth)
  expect cells.depth(meters(depth)) == depth and cells.depth(short_meters(depth)) == depth
}

test "any grade that's exported reads back exactly" (value: Grade) {
  expect cells.result(exact_grade(value)) == :number(value)
}

test "a share is the nearest tenth, but is only 0 or 100 if it's exactly that" (
  sampled: Depth,
  rest: Depth,
) {
  whole = Int(sampled) + rest
  if whole == 0 { return }
  shown = share(sampled, whole).to_float() else panic("it's a number")
  exact = 100.0 * F64(sampled) / F64(whole)

  if sampled == 0 or rest == 0 {
    expect shown == exact
  } else {
    expect 0.1 <= shown <= 99.9 and (shown - exact.clamp(0.1, 99.9)).abs() < 0.050001
  }
}

// Only the zeros after the point are dropped.
expect [0, 1, 10_000_000, 100_000_000_000].map(value => exact_grade(value))
  == ["0", "0.00001", "100", "1000000"]

fn reading(meters: Int, azimuth: F64, dip: F64) -> Reading {
  Reading { line: 2, depth: meters * 1000, azimuth, dip }
}

fn position_at(readings: [Reading], meters: F64, is_down_negative: Bool = true) -> Text {
  collar = Vector { east: 1000.0, north: 2000.0, up: 500.0 }
  found = course(readings, collar, is_down_negative) else return "nowhere"
  at = found.position(meters * 1000.0)
  "{at.east.to_fixed(3)} {at.north.to_fixed(3)} {at.up.to_fixed(3)}"
}

expect position_at([], 10.0) == "nowhere"
expect position_at([reading(0, 0.0, -90.0)], 10.0) == "1000.000 2000.000 490.000"
expect position_at([reading(50, 90.0, -60.0)], 20.0) == "1010.000 2000.000 482.679"

expect position_at([reading(0, 180.0, 30.0)], 100.0, is_down_negative: false)
  == "1000.000 1913.397 450.000"

// The later of two readings at one depth counts.
expect position_at([reading(0, 0.0, 0.0), reading(0, 90.0, 0.0)], 5.0)
  == "1005.000 2000.000 500.000"

test "a hole that turns from down to east follows a quarter of a circle" {
  // The radius is 200 / π, which is 63.662 m. The readings are out of order on purpose.
  readings = [reading(100, 90.0, 0.0), reading(0, 0.0, -90.0)]

  expect position_at(readings, 50.0) == "1018.646 2000.000 454.984"
  expect position_at(readings, 100.0) == "1063.662 2000.000 436.338"
  expect position_at(readings, 110.0) == "1073.662 2000.000 436.338"
}

test "an azimuth that passes north turns the short way" {
  // The chord of a 20° arc that's 100 m long is 99.493 m.
  expect position_at([reading(0, 350.0, 0.0), reading(100, 10.0, 0.0)], 100.0)
    == "1000.000 2099.493 500.000"
}

type Azimuth = Int where 0 <= it <= 360
type Dip = Int where -90 <= it <= 90

test "a centimeter down the hole is a centimeter underground" (
  first: (Azimuth, Dip),
  more: List<(u8, Azimuth, Dip)>,
  meters: u8,
) {
  readings = [reading(0, F64(first.0), F64(first.1))]
    + more.map(((depth, azimuth, dip)) => reading(depth, F64(azimuth), F64(dip)))
  found = course(readings, Vector {}, true) else panic("there's a reading")

  // This step ends on a whole meter, where a station may be, so a jump there would show.
  depth = F64(Int(meters) + 1) * 1000.0
  step = found.position(depth).plus(found.position(depth - 10.0), -1.0)
  expect (step.length() - 0.01).abs() < 0.00001
}

// The textbook's minimum curvature, in angles from straight down. It shares nothing with the arcs.
fn textbook_step(upper: Reading, lower: Reading) -> Vector {
  (i1, i2) = ((90.0 + upper.dip).to_radians(), (90.0 + lower.dip).to_radians())
  (a1, a2) = (upper.azimuth.to_radians(), lower.azimuth.to_radians())
  dogleg = ((i2 - i1).cos() - i1.sin() * i2.sin() * (1.0 - (a2 - a1).cos())).clamp(-1.0, 1.0).acos()
  ratio = if dogleg < 1e-6 { 1.0 } else { 2.0 / dogleg * (dogleg / 2.0).tan() }
  half = F64(lower.depth - upper.depth) / 2000.0 * ratio
  Vector {
    east: half * (i1.sin() * a1.sin() + i2.sin() * a2.sin()),
    north: half * (i1.sin() * a1.cos() + i2.sin() * a2.cos()),
    up: -half * (i1.cos() + i2.cos()),
  }
}

// Two readings can't then be opposite, where the textbook has no answer.
type Downward = Int where -90 <= it <= -1

test "each reading is where the textbook's formula puts it" (drawn: [(u8, Azimuth, Downward); 5]) {
  var readings = List<Reading>(), meters = 0
  for (gap, azimuth, dip) in drawn {
    readings.push(reading(meters, F64(azimuth), F64(dip)))
    meters += Int(gap) + 1
  }

  found = course(readings.reversed(), Vector {}, true) else panic("there are readings")
  for i in 1..readings.size {
    (upper, lower) =
      (found.position(F64(readings[i - 1].depth)), found.position(F64(readings[i].depth)))
    step = textbook_step(readings[i - 1], readings[i])
    expect (lower.east - upper.east - step.east).abs() < 0.0001
    expect (lower.north - upper.north - step.north).abs() < 0.0001
    expect (lower.up - upper.up - step.up).abs() < 0.0001
  }
}

// Finds where a depth is underground, by the minimum curvature method: between two direction
// readings, the hole is an arc of a circle.
import ./span { Depth }

// A position in meters on the mine's grid, or a direction.
pub data Vector { east: F64 = 0.0, north: F64 = 0.0, up: F64 = 0.0 }

fn Vector.plus(self, other: Vector, times: F64) -> Vector {
  Vector {
    east: @east + other.east * times,
    north: @north + other.north * times,
    up: @up + other.up * times,
  }
}

fn Vector.length(self) -> F64 { @east.hypot(@north).hypot(@up) }

// In radians, for two directions. Unlike an arc cosine, this is accurate when they're nearly equal.
fn angle_between(a: Vector, b: Vector) -> F64 {
  2.0 * a.plus(b, -1.0).length().atan2(a.plus(b, 1.0).length())
}

// The azimuth is in degrees clockwise from north, and the dip is in degrees from horizontal.
pub data Reading { line: Size, depth: Depth, azimuth: F64, dip: F64 }

fn Reading.direction(self, is_down_negative: Bool) -> Vector {
  azimuth = @azimuth.to_radians()
  rise = (if is_down_negative { @dip } else { -@dip }).to_radians()
  Vector { east: rise.cos() * azimuth.sin(), north: rise.cos() * azimuth.cos(), up: rise.sin() }
}

// `turn` is how many degrees the hole has turned since the station before.
pub data Station { line: Size, depth: Depth, direction: Vector, position: Vector, turn: F64 = 0.0 }

// The first station is the collar, where the hole begins.
pub type Course { pub readonly stations: List<Station> }
  where stations.size > 0 and stations[0].depth == 0

// Returns none if there are no readings. Of two at the same depth, the later row counts. The hole
// is taken to be straight above the first reading and below the last.
pub fn course(readings: [Reading], collar: Vector, is_down_negative: Bool) -> Course? {
  by_depth = Map
    .of(readings, reading => (reading.depth, reading))
    .values()
    .sorted_by(reading => reading.depth)
  first = try by_depth.first()
  var stations: List<Station> = [
    Station {
      line: first.line,
      depth: 0,
      direction: first.direction(is_down_negative),
      position: collar,
    },
  ]

  for reading in by_depth {
    if reading.depth == 0 { continue }
    above = stations[stations.size - 1]
    direction = reading.direction(is_down_negative)
    length = F64(reading.depth - above.depth) / 1000.0
    stations.push(Station {
      line: reading.line,
      depth: reading.depth,
      direction,
      position: along_arc(above, direction, length, length),
      turn: angle_between(above.direction, direction).to_degrees(),
    })
  }

  Course { stations }
}

// `depth` is in millimeters, and needn't be whole, since the middle of an interval may not be.
pub fn Course.position(self, depth: F64) -> Vector {
  passed = max(1, @stations.partition_point(station => F64(station.depth) <= depth))
  above = @stations[passed - 1]
  distance = (depth - F64(above.depth)) / 1000.0
  below = @stations.get(passed) else return above.position.plus(above.direction, distance)
  along_arc(above, below.direction, F64(below.depth - above.depth) / 1000.0, distance)
}

// The point `distance` along an arc of `length`, which leaves `start` and ends up facing `toward`.
fn along_arc(start: Station, toward: Vector, length: F64, distance: F64) -> Vector {
  turn = angle_between(start.direction, toward)

  // There's no arc if the directions are the same, and no single one if they're opposite.
  if turn.sin() < 1e-7 { return start.position.plus(start.direction, distance) }

  radius = length / turn
  turned = distance / radius
  inward = toward.plus(start.direction, -turn.cos())
  start.position
    .plus(start.direction, radius * turned.sin())
    .plus(inward, radius * (1.0 - turned.cos()) / turn.sin())
}

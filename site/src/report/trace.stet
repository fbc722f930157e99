// Flattens the hole's course into a section or a plan, with the same scale in both directions.
import ../rules/span { Span }
import ../rules/survey { Course, Vector }

pub table Outlook | label: Str {
  section         | "Section"
  plan            | "Plan"
}

pub const width = 260.0
pub const height = 250.0
const margin = 26.0

// The whole hole is drawn as about this many straight pieces.
const pieces = 100

pub data Point { x: F64, y: F64 }

// `center` is the flattened point, in meters, that's in the middle of the picture.
pub type Camera {
  outlook: Outlook,
  pub readonly bearing: F64,
  whole: Span,
  center: Point = Point { x: 0.0, y: 0.0 },
  pub readonly pixels_per_meter: F64 = 1.0,
}

// A section is the upright plane that has both ends of the hole. `bearing` is to its right.
pub fn Camera.new(course: Course, whole: Span, outlook: Outlook) -> Camera {
  (top, end) = (course.position(F64(whole.from)), course.position(F64(whole.to)))
  var camera = Camera {
    outlook,
    whole,
    bearing: (end.east - top.east).atan2(end.north - top.north),
  }

  points = camera.depths_along(whole).map(depth => camera.flatten(course.position(depth)))
  (left, right) = bounds(points.map(point => point.x))
  (low, high) = bounds(points.map(point => point.y))
  camera.center = Point { x: (left + right) / 2.0, y: (low + high) / 2.0 }
  camera.pixels_per_meter = min(
    (width - 2.0 * margin) / max(right - left, 1.0),
    (height - 2.0 * margin) / max(high - low, 1.0),
  )
  camera
}

fn bounds(values: [F64]) -> (F64, F64) {
  var low = F64.infinity(), high = -F64.infinity()
  for value in values { (low, high) = (min(low, value), max(high, value)) }

  (low, high)
}

fn Camera.flatten(self, at: Vector) -> Point {
  match @outlook {
    :section => Point { x: at.east * @bearing.sin() + at.north * @bearing.cos(), y: at.up }
    :plan => Point { x: at.east, y: at.north }
  }
}

fn Camera.depths_along(self, span: Span) -> List<F64> {
  steps = (span.length() * pieces).ceil_div(@whole.length())
  List.filled_by(steps + 1, i => F64(span.from) + F64(span.length() * i) / F64(steps))
}

pub fn Camera.place(self, at: Vector) -> Point {
  flat = @flatten(at)
  Point { x: width / 2.0 + (flat.x - @center.x) * @pixels_per_meter, y: @y_of(flat.y) }
}

// Where an RL is drawn on a section, or a northing on a plan.
pub fn Camera.y_of(self, level: F64) -> F64 {
  height / 2.0 - (level - @center.y) * @pixels_per_meter
}

// The points of a polyline.
pub fn Camera.line(self, course: Course, span: Span) -> Text {
  @depths_along(span)
    .map(depth => @place(course.position(depth)))
    .map(point => "{point.x.to_fixed(1)},{point.y.to_fixed(1)}")
    .join(" ")
}

const grid_steps = [1, 2, 5, 10, 20, 50, 100, 200, 500, 1000, 2000]

// The round levels that are in the picture, in meters.
pub fn Camera.grid(self) -> List<Int> {
  step = grid_steps.first_where(step => F64(step) * @pixels_per_meter >= 32.0) else 5000
  reach = (height - margin) / 2.0 / @pixels_per_meter
  first = (@center.y - reach).ceil().to_int_clamped().ceil_div(step)
  last = (@center.y + reach).floor().to_int_clamped().floor_div(step)
  List.filled_by(last + 1 - first, i => (first + i) * step)
}

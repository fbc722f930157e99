// Works out where things go on the strips.
import ../rules/core { Grade }
import ../rules/span { Depth, Span }

// Turns depths into pixels from the top of the strips.
pub data Scale { whole: Span, pixels_per_meter: F64 }

pub fn Scale.pixels(self, length: Int) -> F64 { F64(length) * @pixels_per_meter / 1000.0 }

pub fn Scale.y(self, depth: Int) -> F64 { @pixels(depth - @whole.from) }

// The nearest depth that's within the hole.
pub fn Scale.depth_at(self, y: F64) -> Depth {
  (F64(@whole.from) + y * 1000.0 / @pixels_per_meter).floor()
    .to_int_clamped(@whole.from, @whole.to - 1)
}

pub fn Scale.between(self, top: F64, bottom: F64) -> Span {
  require top <= bottom

  Span { from: @depth_at(top), to: @depth_at(bottom) + 1 }
}

const tick_steps = [
  100, 200, 500, 1000, 2000, 5000, 10_000, 20_000, 50_000, 100_000, 200_000, 500_000,
]

// The round depths within `shown`, far enough apart to be labeled.
pub fn Scale.ticks(self, shown: Span) -> List<Int> {
  step = tick_steps.first_where(step => @pixels(step) >= 34.0) else 1_000_000
  first = shown.from.ceil_div(step)
  List.filled_by(shown.to / step + 1 - first, i => (first + i) * step)
}

// Rows that overlap share their strip's width. This one is in lane `index` of `count`.
pub data Lane { index: Size = 0, count: Size = 1 }

// More than this are too thin to see, and a whole program's rows would freeze the page.
const most_lanes = 8

// A lane for each span, in the same order. It's none if every lane is taken where the span begins.
pub fn lanes(spans: [Span]) -> List<Lane?> {
  var placed = List<Lane?>.filled(spans.size, none)

  // A group is a run of spans that overlap, and `ends` has the depth that each of its lanes
  // reaches.
  var group = List<Size>(), ends = List<Int>()
  for i in List.filled_by(spans.size, i => i).sorted_by(i => spans[i].from) {
    if ends.all(end => end <= spans[i].from) { (group, ends) = ([], []) }
    free = ends.find_where(end => end <= spans[i].from)
    if free is none and ends.size == most_lanes { continue }
    group.push(i)
    placed[i] = Lane { index: free else ends.size, count: ends.size }
    if free is some(lane) {
      ends[lane] = spans[i].to
    } else {
      ends.push(spans[i].to)
      for member in group {
        if edit placed[member] is some(lane) { lane.count = ends.size }
      }
    }
  }

  placed
}

// Turns grades into the lengths of bars. A logarithmic scale shows three powers of ten.
pub data Gauge { most: Grade, is_logarithmic: Bool = false }

pub fn Gauge.percent(self, grade: Grade) -> F64 {
  share = F64(grade) / F64(max(1, @most))
  100.0 * if @is_logarithmic { (1.0 + 999.0 * share).log10() / 3.0 } else { share }
}

// Where each color begins, in percent of the highest grade.
const heat_steps = [0, 2, 5, 12, 25, 50]

// From 0 for the leanest rock to 5 for the richest.
pub fn Gauge.heat(self, grade: Grade) -> Int {
  heat_steps[1..].count(step => grade * 100 > step * @most)
}

pub fn Gauge.heat_starts(self) -> List<Grade> { heat_steps.map(step => @most * step / 100) }

// Adds up holes. A program may be longer than any hole, and hold more metal than an Int can count.
import ./core { Grade, Tally }
import ./pipeline { Recut }

// One hole's figures. There's a tally of the whole hole for each element.
pub data Measures { length: Int = 0, intervals: Int = 0, tallies: List<Tally> = [] }

// The figures of some holes together, for one element.
pub data Totals { length: Int, intervals: Int, sampled: Int, metal: i128 }

// The figures are those of the intervals, which are what's exported.
pub fn measure(recut: Recut) -> Measures {
  claim result.length == recut.intervals.bands.sum(interval => interval.span.length())
  claim result.intervals == recut.intervals.bands.size
  claim result.tallies.size == recut.profiles.size
  claim every i, whole in result.tallies {
    whole.metal == recut.profiles[i].tallies.sum(tally => tally.metal)
      and whole.sampled == recut.profiles[i].tallies.sum(tally => tally.sampled)
  }

  Measures {
    length: recut.whole.length(),
    intervals: recut.intervals.bands.size,
    tallies: recut.profiles.map(profile => core.weigh(profile.core, recut.whole)),
  }
}

// `element` is a position among the assays' columns, of which there may be none.
pub fn add_up(holes: [Measures], element: Size) -> Totals {
  claim result.length == holes.sum(hole => hole.length)
  claim result.intervals == holes.sum(hole => hole.intervals)
  claim result.sampled == holes.sum(hole => hole.tallies.get(element)?.sampled else 0)
  claim result.metal == holes.sum(hole => hole.tallies.get(element)?.metal else 0)

  var total = Totals { length: 0, intervals: 0, sampled: 0, metal: 0 }
  for hole in holes {
    total.length += hole.length
    total.intervals += hole.intervals
    if hole.tallies.get(element) is some(tally) {
      total.sampled += tally.sampled
      total.metal += tally.metal
    }
  }

  total
}

// It's weighted by sampled length, so neither unsampled core nor an unsampled hole dilutes it.
pub fn Totals.mean(self) -> Grade? {
  require @sampled >= 0
  claim (result is none) == (@sampled == 0)
  claim if result is some(grade) { 2 * (grade * @sampled - @metal).abs() <= @sampled }

  if @sampled == 0 { return none }
  Int((2 * @metal + @sampled) / (2 * i128(@sampled)))
}

test "a program may have more metal than an Int can count" {
  tally = Tally { sampled: 15_000_000, lost: 0, metal: 15_000_000 * core.richest }
  total = add_up(List.filled(10, Measures { length: 15_000_000, tallies: [tally] }), 0)

  expect total.metal > Int.max_value() and total.mean() == core.richest
}

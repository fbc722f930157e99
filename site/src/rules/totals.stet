// Adds up holes. A program may be longer than any hole, and hold more metal than an Int can count.
import ./composite
import ./core { Grade, Tally }
import ./pipeline { Recut }

// One hole's figures. There's a tally of the whole hole for each element.
pub data Measures { length: Int = 0, intervals: Int = 0, tallies: List<Tally> = [] }

// The figures of some holes together, for one element.
pub data Totals { length: Int, intervals: Int, sampled: Int, metal: i128 }
  where sampled >= 0 and metal >= 0

// The figures are those of the intervals, which are what's exported.
pub fn measure(recut: Recut) -> Measures {
  claim result.length == recut.intervals.bands.sum(interval => interval.span.length())
  claim result.intervals == recut.intervals.bands.size
  claim result.tallies.size == recut.profiles.size
  claim every i, whole in result.tallies {
    whole.metal == recut.profiles[i].tallies.sum(tally => tally.metal)
      and whole.sampled == recut.profiles[i].tallies.sum(tally => tally.sampled)
  }

  prove every profile in recut.profiles {
    core.metal_in(profile.core.bands, recut.whole) == profile.tallies.sum(tally => tally.metal)
      and core.sampled_in(profile.core.bands, recut.whole)
        == profile.tallies.sum(tally => tally.sampled)
  } by {
    composite.whole_has_everything(profile.core.bands, recut.whole)
  }

  Measures {
    length: recut.whole.length(),
    intervals: recut.intervals.bands.size,
    tallies: recut.profiles.map(profile => core.weigh(profile.core, recut.whole)),
  }
}

// `element` is a position among the assays' columns, of which there may be none.
pub fn add_up(holes: [Measures], element: Size) -> Totals {
  claim result.length == holes.sum(hole => hole.length)
  claim result.intervals == holes.sum(hole => hole.intervals)
  claim result.sampled == holes.sum(hole => hole.tallies.get(element)?.sampled else 0)
  claim result.metal == holes.sum(hole => hole.tallies.get(element)?.metal else 0)

  Totals {
    length: holes.sum(hole => hole.length),
    intervals: holes.sum(hole => hole.intervals),
    sampled: holes.sum(hole => Int(hole.tallies.get(element)?.sampled else 0)),
    metal: holes.sum(hole => i128(hole.tallies.get(element)?.metal else 0)),
  }
}

// It's weighted by sampled length, so neither unsampled core nor an unsampled hole dilutes it.
pub fn Totals.mean(self) -> Grade? {
  claim (result is none) == (@sampled == 0)
  claim if result is some(grade) { 2 * (grade * @sampled - @metal).abs() <= @sampled }

  if @sampled == 0 { return none }
  Int((2 * @metal + @sampled) / (2 * i128(@sampled)))
}

test "a program may have more metal than an Int can count" {
  tally = Tally { sampled: 15_000_000, lost: 0, metal: 15_000_000 * core.richest }
  total = add_up(List.filled(10, Measures { length: 15_000_000, tallies: [tally] }), 0)

  expect total.metal > Int.max_value() and total.mean() == core.richest
}

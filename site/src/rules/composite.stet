// Weighs every interval, and shows that nothing is made or lost on the way.
import ./core { Core, Tally, lost_in, metal_in, parts_add_up, sampled_in, weigh }
import ./rock { Zone }
import ./span { Span }
import ./strip { Band, Strip }

pub fn weigh_each(core: Strip<Core>, intervals: Strip<Zone>) -> List<Tally> {
  require intervals.top == core.top and intervals.bottom == core.bottom and core.top < core.bottom
  claim are_weights_of(result, core.bands, intervals.bands)
  claim result.sum(tally => tally.metal) == total_metal(core.bands)
  claim result.sum(tally => tally.sampled) == total_sampled(core.bands)

  var tallies = List<Tally>()
  for i, interval in intervals.bands {
    invariant are_weights_of(tallies, core.bands, intervals.bands[..i])
    invariant if i > 0 {
      above = Span { from: core.top, to: intervals.bands[i - 1].span.to }
      tallies.sum(tally => tally.metal) == metal_in(core.bands, above)
        and tallies.sum(tally => tally.sampled) == sampled_in(core.bands, above)
    }

    tallies.push(weigh(core, interval.span))
    proof if i > 0 {
      above = Span { from: core.top, to: interval.span.from }
      parts_add_up(core.bands, above, interval.span, Span { from: core.top, to: interval.span.to })
    }
  }

  proof whole_has_everything(core.bands, Span { from: core.top, to: core.bottom })
  tallies
}

pub spec fn are_weights_of(tallies: [Tally], core: [Band<Core>], intervals: [Band<Zone>]) -> Bool {
  tallies.size == intervals.size
    and (every i, tally in tallies {
      tally.metal == metal_in(core, intervals[i].span)
        and tally.sampled == sampled_in(core, intervals[i].span)
        and tally.lost == lost_in(core, intervals[i].span)
        and tally.sampled + tally.lost <= intervals[i].span.length()
    })
}

// The total of grade times length before the hole is recut.
pub spec fn total_metal(core: [Band<Core>]) -> Int {
  core.sum(band => if band.value is :assayed(sample) {
    sample.grade * band.span.length()
  } else {
    0
  })
}

pub spec fn total_sampled(core: [Band<Core>]) -> Int {
  core.sum(band => if band.value is :assayed(_) { band.span.length() } else { 0 })
}

pub proof fn whole_has_everything(core: [Band<Core>], whole: Span) {
  require every band in core { whole.contains(band.span) }
  claim metal_in(core, whole) == total_metal(core)
  claim sampled_in(core, whole) == total_sampled(core)
}

// The total of grade times length that someone would get from the exported grades, which are
// rounded. Each is out by half a step at most.
pub fn rounded_metal(tallies: [Tally]) -> Int {
  claim 2 * (result - tallies.sum(tally => tally.metal)).abs()
    <= tallies.sum(tally => tally.sampled)

  var total = 0
  for tally in tallies {
    if tally.grade() is some(grade) { total += grade * tally.sampled }
  }

  total
}

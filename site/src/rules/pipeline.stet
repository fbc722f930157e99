// Runs the stages in order. The page's rules are claims on `Recut`, which is what it shows and
// exports.
import ./audit
import ./composite { are_weights_of, total_metal, total_sampled }
import ./core { Core, Sample, Tally, lost_in }
import ./cut
import ./lab { Conventions, Limit }
import ./losses
import ./overlay { Layer, Precedence }
import ./rock { Rock, Zone }
import ./samples { Assay }
import ./settings { Settings }
import ./span { Span }
import ./splits { Splitting }
import ./strip { Band, Strip }

// A row of the rock table.
pub data Unit { line: Size, span: Span, code: Text }

// A grade column of the assay table.
pub data Element { name: Text, assays: List<Assay> }

// One element, all the way down the hole. `tests` are the rows' results, `settled` has one for each
// set of retests, and `tallies` has one for each of the hole's intervals.
pub data Profile {
  name: Text,
  tests: List<Sample>,
  settled: List<Sample>,
  core: Strip<Core>,
  tallies: List<Tally>,
}

// As much of a profile as is known before the hole is cut. Keeping samples whole needs every
// element's core to cut it.
data Unweighed { name: Text, tests: List<Sample>, settled: List<Sample>, core: Strip<Core> }

spec fn without_tallies(profile: Profile) -> Unweighed {
  Unweighed {
    name: profile.name,
    tests: profile.tests,
    settled: profile.settled,
    core: profile.core,
  }
}

// `by_length` is cut by the length alone, and so are the `intervals` unless samples are kept whole.
pub type Recut {
  pub readonly whole: Span,
  pub readonly log: Strip<Rock?>,
  pub readonly zones: Strip<Zone>,
  by_length: Strip<Zone>,
  pub readonly intervals: Strip<Zone>,
  pub readonly profiles: List<Profile>,
}
  // The intervals cover the logged length, to the millimeter.
  claim @log.top == @whole.from and @log.bottom == @whole.to
  claim @intervals.top == @whole.from and @intervals.bottom == @whole.to
  claim @by_length.top == @whole.from and @by_length.bottom == @whole.to
  claim @intervals.bands.sum(interval => interval.span.length()) == @whole.length()
  // The zones run from each protected boundary to the next.
  claim @zones.top == @whole.from and @zones.bottom == @whole.to
  claim rock.are_zones_of(@zones.bands, @log.bands)
  // No interval crosses a protected boundary.
  claim every interval in @intervals.bands { keeps_protected_rock_apart(interval.span, @log.bands) }
  // Each element's core runs the whole way, so what's claimed of its bands is true of every depth.
  claim every profile in @profiles {
    profile.core.top == @whole.from and profile.core.bottom == @whole.to
  }
  // Each interval has just the metal that lies within it, and the total is what it was.
  claim every profile in @profiles { is_balanced(profile, @intervals.bands) }
  // Every element has the same lost core, which is the rock log's.
  claim every profile in @profiles {
    has_logged_losses(profile.tallies, @intervals.bands, @log.bands)
  }

// If a span has any of a protected rock, then all the core in it is that rock.
spec fn keeps_protected_rock_apart(span: Span, log: [Band<Rock?>]) -> Bool {
  every unit in log {
    if unit.span.overlaps(span) and unit.value is some(guarded) and guarded.role == :protected {
      every other in log {
        if other.span.overlaps(span) { other.value == guarded or rock.is_lost(other.value) }
      }
    }
  }
}

spec fn is_balanced(profile: Profile, intervals: [Band<Zone>]) -> Bool {
  are_weights_of(profile.tallies, profile.core.bands, intervals)
    and profile.tallies.sum(tally => tally.metal) == total_metal(profile.core.bands)
    and profile.tallies.sum(tally => tally.sampled) == total_sampled(profile.core.bands)
}

spec fn has_logged_losses(tallies: [Tally], intervals: [Band<Zone>], log: [Band<Rock?>]) -> Bool {
  tallies.size == intervals.size
    and every i, tally in tallies { tally.lost == rock.lost_length(log, intervals[i].span) }
}

// The logged length runs from the shallowest depth in either table to the deepest, so no sample is
// left out. Returns none if both are empty.
pub fn run(units: [Unit], elements: [Element], settings: Settings) -> Recut? {
  claim (result is none)
    == (units.is_empty() and elements.all(element => element.assays.is_empty()))
  claim if result is some(recut) { is_logged_length(recut.whole, units, elements) }
  claim if result is some(recut) { is_as_logged(recut.log.bands, units, settings) }
  claim if result is some(recut) {
    is_cut_as_asked(recut.by_length.bands, recut.zones.bands, settings)
  }

  claim if result is some(recut) { treats_samples_as_asked(recut, settings.splitting) }

  claim if result is some(recut) {
    recut.profiles.size == elements.size
      and (every i, profile in recut.profiles {
        comes_from(without_tallies(profile), elements[i], settings, recut.log.bands)
      })
  }

  whole = try logged_length(units, elements)
  log = settle_rocks(units, settings, whole)
  zones = rock.zones(log)
  unweighed = elements.map(element => grade_core(element, settings, log))
  by_length = cut.cut(zones, settings.length, settings.leftover)
  intervals = match settings.splitting {
    :allowed => by_length
    :avoided => splits.keep_whole(by_length, zones, unweighed.map(profile => profile.core))
  }

  spec cores = unweighed.map(profile => profile.core)
  var profiles = List<Profile>()
  for profile in take unweighed { profiles.push(weighed(profile, log, intervals)) }

  // Weighing leaves the cores that the cuts were moved by.
  prove identical(profiles.map(profile => profile.core), cores)
  proof zones_keep_rocks_apart(intervals.bands, zones.bands, log.bands)
  Recut { whole, log, zones, by_length, intervals, profiles }
}

fn logged_length(units: [Unit], elements: [Element]) -> Span? {
  claim (result is none)
    == (units.is_empty() and elements.all(element => element.assays.is_empty()))
  claim if result is some(whole) { is_logged_length(whole, units, elements) }

  assayed = elements.flat_map(element => element.assays.map(assay => assay.span))
  span.extent(units.map(unit => unit.span) + assayed)
}

// It contains every row, begins where one begins, and ends where one ends.
spec fn is_logged_length(whole: Span, units: [Unit], elements: [Element]) -> Bool {
  units.all(unit => whole.contains(unit.span))
    and elements.all(element => element.assays.all(assay => whole.contains(assay.span)))
    and (units.any(unit => unit.span.from == whole.from)
      or elements.any(element => element.assays.any(assay => assay.span.from == whole.from)))
    and (units.any(unit => unit.span.to == whole.to)
      or elements.any(element => element.assays.any(assay => assay.span.to == whole.to)))
}

fn settle_rocks(units: [Unit], settings: Settings, whole: Span) -> Strip<Rock?> {
  claim result.top == whole.from and result.bottom == whole.to
  claim is_as_logged(result.bands, units, settings)

  layers = units.map(unit => Layer {
    span: unit.span,
    rank: settings.rock_overlaps.rank(unit.span, unit.line),
    value: Rock { code: unit.code, role: settings.role(unit.code) },
  })

  overlay.overlay(layers, whole).map(top => top?.value)
}

// Each depth has the rock that counts there, if any was logged, with the role that was chosen for
// it.
spec fn is_as_logged(log: [Band<Rock?>], units: [Unit], settings: Settings) -> Bool {
  every band in log {
    match band.value {
      some(shown) => shown.role == settings.role(shown.code)
        and units.any(
          unit => unit.code == shown.code
            and counts_over(band.span, unit, units, settings.rock_overlaps)
        )
      none => units.all(unit => not unit.span.overlaps(band.span))
    }
  }
}

spec fn counts_over(span: Span, unit: Unit, units: [Unit], precedence: Precedence) -> Bool {
  unit.span.contains(span)
    and (every other in units {
      not (other.span.overlaps(span)
        and precedence.prefers(other.span, other.line, unit.span, unit.line))
    })
}

proof fn zones_keep_rocks_apart(intervals: [Band<Zone>], zones: [Band<Zone>], log: [Band<Rock?>]) {
  require rock.are_zones_of(zones, log)
  require every interval in intervals {
    any zone in zones { zone.span.contains(interval.span) }
  }

  claim every interval in intervals { keeps_protected_rock_apart(interval.span, log) }
}

// Each interval lies in one zone, and has the length that the geologist's choices give it there.
spec fn is_cut_as_asked(intervals: [Band<Zone>], zones: [Band<Zone>], settings: Settings) -> Bool {
  every interval in intervals {
    cut.is_part_of_a_zone(interval, zones, settings.length, settings.leftover)
  }
}

spec fn treats_samples_as_asked(recut: Recut, splitting: Splitting) -> Bool {
  cores = recut.profiles.map(profile => profile.core)
  match splitting {
    :allowed => identical(recut.intervals, recut.by_length)
    :avoided => splits.is_moved_as_asked(
      recut.intervals, recut.by_length.bands, recut.zones.bands, cores,
    )
      and splits.spares_samples_and_clear_cuts(
        recut.intervals.bands, recut.by_length.bands, recut.zones.bands, cores,
      )
      and splits.feeds_two_only_across_zones(recut.intervals.bands, recut.zones.bands, cores)
  }
}

fn grade_core(element: Element, settings: Settings, log: Strip<Rock?>) -> Unweighed {
  require log.top < log.bottom
  proved require every assay in element.assays {
    log.top <= assay.span.from and assay.span.to <= log.bottom
  }

  claim result.core.top == log.top and result.core.bottom == log.bottom
  claim losses.is_lost_where_logged(result.core.bands, log.bands)
  claim comes_from(result, element, settings, log.bands)

  limit = usual_limit(element, settings)
  tests = samples.interpret_all(element.assays, settings.conventions, limit)
  settled = samples.settle_retests(tests, settings.retests)
  core = samples.lay_out(settled, settings.sample_overlaps, log)
  spec rows = audit.rows_of(element.assays, settings.conventions, limit)

  // The proof goes from the lab's rows to the tests, then to the core, and then to the totals.
  proof audit.results_are_tests(tests, element.assays, settings.conventions, limit)
  proof audit.core_is_as_reported(core.bands, settled, tests, rows, log.bands)
  proof if audit.are_apart(rows) { audit.total_is_as_reported(core, rows, log) }

  Unweighed { name: element.name, tests, settled, core }
}

fn weighed(take profile: Unweighed, log: Strip<Rock?>, intervals: Strip<Zone>) -> Profile {
  require intervals.top == log.top and intervals.bottom == log.bottom and log.top < log.bottom
  require profile.core.top == log.top and profile.core.bottom == log.bottom
  proved require losses.is_lost_where_logged(profile.core.bands, log.bands)
  claim identical(without_tallies(result), profile)
  claim is_balanced(result, intervals.bands)
  claim has_logged_losses(result.tallies, intervals.bands, log.bands)

  prove every interval in intervals.bands {
    lost_in(profile.core.bands, interval.span) == rock.lost_length(log.bands, interval.span)
  } by {
    losses.lost_core_is_as_logged(profile.core, log, interval.span)
  }

  tallies = composite.weigh_each(profile.core, intervals)
  Unweighed { name, tests, settled, core } = take profile
  Profile { name, tests, settled, core, tallies }
}

// Follows an element from the lab's rows to the core, a stage at a time.
spec fn comes_from(
  profile: Unweighed,
  element: Element,
  settings: Settings,
  log: [Band<Rock?>],
) -> Bool {
  limit = usual_limit(element, settings)
  rows = audit.rows_of(element.assays, settings.conventions, limit)
  profile.name == element.name
    and samples.are_results_of(profile.tests, element.assays, settings.conventions, limit)
    and samples.are_settled_from(profile.settled, profile.tests, settings.retests)
    and (every band in profile.core.bands { samples.is_accounted_for(band, profile.settled, log) })
    and samples.follows_precedence(profile.core.bands, profile.settled, settings.sample_overlaps)
    and audit.is_as_reported(profile.core.bands, rows, log)
    and if audit.are_apart(rows) {
      total_metal(profile.core.bands) == audit.reported_metal(rows, log)
    }
}

// The limit for a result such as BDL. It's the geologist's, or else the lowest in this hole's rows.
pub fn usual_limit(element: Element, settings: Settings) -> Limit? {
  claim if settings.limits.has(element.name) {
    result == settings.limits.get(element.name)
  } else {
    is_lowest_limit(result, element.assays, settings.conventions)
  }

  if settings.limits.get(element.name) is some(chosen) { return chosen }
  element.assays.filter_map(assay => assay.reported.stated_limit(settings.conventions)).min()
}

spec fn is_lowest_limit(lowest: Limit?, assays: [Assay], conventions: Conventions) -> Bool {
  (lowest is none or assays.any(assay => assay.reported.stated_limit(conventions) == lowest))
    and (every assay in assays {
      if assay.reported.stated_limit(conventions) is some(stated) {
        lowest is some(limit) and limit <= stated
      }
    })
}

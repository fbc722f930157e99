// What's drawn in each strip. A hole can be long, so each draws only what's in `shown`.
import ../report/figures
import ../report/intervals
import ../report/layout { Gauge, Lane, Scale }
import ../rules/core { Grade }
import ../rules/lab { Reported }
import ../rules/pipeline { Element, Profile, Recut }
import ../rules/rock { Rock }
import ../rules/span { Span }
import ../work
import ./paint { rock_class }

// A block that's shorter than this has no room for its words.
const line_height = 11.0

live rock_lanes = layout.lanes(work.drilled.units.map(unit => unit.span))
live assay_lanes = layout.lanes(work.element?.assays.map(assay => assay.span) else [])

// Counts the rows that have no lane, anywhere in the hole.
pub view Undrawn() {
  live counts = [
    ("rock log", @rock_lanes.count(lane => lane is none)),
    ("assays", @assay_lanes.count(lane => lane is none)),
  ]
    .filter(((_, count)) => count > 0)
    .map(((table, count)) => "{count.with_noun("row", "rows")} of the {table}")

  if not @counts.is_empty() {
    <p class="undrawn pasted muted" role="status">
      "Too many rows overlap to draw them all. Not drawn: "
      <b>{@counts.join(" and ")}</b>
      ". They're still settled with the rest."
    </p>
  }
}

view Block(scale: Scale, span: Span, label: Str, lane: Lane = Lane {}, children: view(), ...div) {
  live height = scale.pixels(span.length())

  <div
    class="block"
    class.hairline={@height < 4.0}
    style.top="{scale.y(span.from)}px"
    style.height="{@height}px"
    style.left="{100.0 * F64(lane.index) / F64(lane.count)}%"
    style.width="{100.0 / F64(lane.count)}%"
    ...
  >
    children()
    if @height >= line_height { <span>{label}</span> }
  </div>
}

view Bar(grade: Grade, gauge: Gauge) {
  <i class="bar heat-{gauge.heat(grade)}" style.width="{gauge.percent(grade)}%"></i>
}

pub view Depths(scale: Scale, shown: Span) {
  for depth in scale.ticks(shown) {
    <span class="tick" style.top="{scale.y(depth)}px">{figures.short_meters(depth)}</span>
  }
}

pub view LoggedRocks(scale: Scale, shown: Span) {
  for i, unit in work.drilled.units
      if unit.span.overlaps(shown) and @rock_lanes[i] is some(lane)
      key i {
    <Block
      scale={scale}
      span={unit.span}
      lane={lane}
      class={rock_class(Rock { code: unit.code, role: work.choices.role(unit.code) })}
      title="Line {unit.line}: {unit.code}, {figures.depths(unit.span)}"
      label={unit.code}
    />
  }
}

pub view SettledRocks(recut: Recut, scale: Scale, shown: Span) {
  for band in recut.log.bands_in(shown) key band.span.from {
    name = intervals.rock_name(band.value)
    <Block
      scale={scale}
      span={band.span}
      class={rock_class(band.value)}
      title="{name}, {figures.depths(band.span)}"
      label={name}
    />
  }
}

fn reported_text(reported: Reported) -> Text {
  match reported {
    :number(grade) => figures.exact_grade(grade)
    :below(some(limit)) => "<{figures.exact_grade(limit)}"
    :below(none) => "BDL"
    :negative(limit) => "-{figures.exact_grade(limit)}"
    :above(limit) => ">{figures.exact_grade(limit)}"
    :absent => "–"
  }
}

// A result that counts nowhere, such as one that a retest replaced, is struck out.
pub view ReportedAssays(element: Element, profile: Profile, scale: Scale, shown: Span) {
  live counted = Set.of(profile.core.bands.flat_map(band => if band.value is :assayed(sample) {
    sample.lines
  } else {
    []
  }))

  for i, assay in element.assays
      if assay.span.overlaps(shown) and @assay_lanes[i] is some(lane)
      key i {
    <Block
      scale={scale}
      span={assay.span}
      lane={lane}
      class="result"
      class.unused={not @counted.has(assay.line)}
      class.absent={assay.reported == :absent}
      title="Line {assay.line}: {reported_text(assay.reported)}, {figures.depths(assay.span)}"
      label={reported_text(assay.reported)}
    />
  }
}

pub view SettledAssays(profile: Profile, gauge: Gauge, scale: Scale, shown: Span) {
  for band in profile.core.bands_in(shown) key band.span.from {
    match band.value {
      :assayed(sample) => <Block
        scale={scale}
        span={band.span}
        class="graded"
        label={figures.grade(sample.grade)}
      >
        <Bar grade={sample.grade} gauge={gauge}/>
      </Block>
      :unsampled => <Block scale={scale} span={band.span} class="unsampled" label="not sampled"/>
      :lost => <Block scale={scale} span={band.span} class="lost" label="lost core"/>
    }
  }
}

pub view EvenIntervals(recut: Recut, profile: Profile?, gauge: Gauge, scale: Scale, shown: Span) {
  (first, end) = recut.intervals.positions_in(shown)

  for i in first..end {
    span = recut.intervals.bands[i].span
    if profile is some(known) and known.tallies[i].grade() is some(grade) {
      sign = if intervals.has_over_range(known, span) { ">" } else { "" }
      <Block scale={scale} span={span} class="graded" label="{sign}{figures.grade(grade)}">
        <Bar grade={grade} gauge={gauge}/>
      </Block>
    } else {
      <Block scale={scale} span={span} class="unsampled" label="no grade"/>
    }
  }
}

pub view SampledShares(recut: Recut, profile: Profile, scale: Scale, shown: Span) {
  (first, end) = recut.intervals.positions_in(shown)

  for i in first..end {
    span = recut.intervals.bands[i].span
    sampled = profile.tallies[i].sampled
    <Block
      scale={scale}
      span={span}
      class="share"
      class.partial={sampled < span.length()}
      label="{figures.share(sampled, span.length())}%"
    >
      <i class="bar" style.width="{100.0 * F64(sampled) / F64(span.length())}%"></i>
    </Block>
  }
}

// One interval, with the working behind its grade.
import icons { Icon }
import ../report/figures
import ../report/intervals
import ../rules/core { Core, Sample, Tally }
import ../rules/pipeline { Profile, Recut }
import ../rules/span { Span }
import ../rules/strip { Band }
import ../screen
import ../work
import ./labels { GradeText }

pub view Inspector(recut: Recut, index: Size) {
  live span = recut.intervals.bands[index].span

  <section class="inspector" aria-label="Selected interval">
    <header>
      <hgroup>
        <h2>{figures.depths(@span)}</h2>
        <p>"{figures.meters(@span.length())} m of {intervals.rocks_in(recut, @span)}"</p>
      </hgroup>
      <button
        class="ghost small icon"
        aria-label="Interval above"
        disabled={index == 0}
        on.click={screen.step(-1)}
      >
        <Icon name={icons.chevron_up}/>
      </button>
      <button
        class="ghost small icon"
        aria-label="Interval below"
        disabled={index + 1 == recut.intervals.bands.size}
        on.click={screen.step(1)}
      >
        <Icon name={icons.chevron_down}/>
      </button>
    </header>
    if work.profile is some(profile) {
      <Working profile={profile} span={@span} tally={profile.tallies[index]}/>
    }
    if work.course?.position(intervals.middle(@span)) is some(middle) {
      <dl class="position" aria-label="Position of its middle">
        <div><dt>"East"</dt><dd>{figures.coordinate(middle.east, places: 2)}</dd></div>
        <div><dt>"North"</dt><dd>{figures.coordinate(middle.north, places: 2)}</dd></div>
        <div><dt>"RL"</dt><dd>{figures.coordinate(middle.up, places: 2)}</dd></div>
      </dl>
    }
    if screen.selected_depth is none {
      <p class="hint">"Click the strips to see another interval."</p>
    }
  </section>
}

view Working(profile: Profile, span: Span, tally: Tally) {
  <p class="grade">
    <b>
      <GradeText grade={tally.grade()} is_over_range={intervals.has_over_range(profile, span)}/>
    </b>
    " {profile.name}, {figures.share(tally.sampled, span.length())}% sampled"
  </p>
  <ul class="working">
    for band in profile.core.bands_in(span) key band.span.from {
      <Piece band={band} length={band.span.shared_length(span)}/>
    }
    if tally.grade() is some(grade) {
      <li class="total">
        "{figures.metal(tally.metal)} ÷ {figures.meters(tally.sampled)} m sampled = {figures.grade(grade)}"
      </li>
    }
  </ul>
}

view Piece(band: Band<Core>, length: Int) {
  <li>
    match band.value {
      :assayed(sample) => {
        <span>"{figures.meters(length)} m × {figures.exact_grade(sample.grade)}"</span>
        <button class="link" on.click={screen.show_line(:assays, sample.lines[0])}>
          {origin(sample)}
        </button>
      }
      :unsampled => <span class="muted">"{figures.meters(length)} m not sampled"</span>
      :lost => <span class="muted">"{figures.meters(length)} m of lost core"</span>
    }
  </li>
}

fn origin(sample: Sample) -> Text {
  lines = sample.lines.map(line => "{line}").join(", ")
  if sample.lines.size > 1 { return "mean of lines {lines}" }
  match sample.basis {
    :measured => "line {lines}"
    :below_detection => "trace, line {lines}"
    :over_range => "over range, line {lines}"
  }
}

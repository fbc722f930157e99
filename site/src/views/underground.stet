// The hole's course through the ground, colored by the grades of its even intervals.
import ../report/figures
import ../report/intervals
import ../report/layout { Gauge }
import ../report/trace { Camera, Outlook }
import ../rules/pipeline { Profile, Recut }
import ../rules/span { Span }
import ../rules/survey { Course }
import ../work
import ./paint

// The room at the left for the grid's figures.
const gutter = 30.0

// Neighboring intervals of one color. `heat` is none if they have no grade.
data Run { span: Span, heat: Int? }

fn runs(recut: Recut, profile: Profile?, gauge: Gauge) -> List<Run> {
  var found = List<Run>()
  for i, interval in recut.intervals.bands {
    heat = profile?.tallies.get(i)?.grade().map(grade => gauge.heat(grade))
    if found.last() is some(above) and above.heat == heat {
      found[found.size - 1].span.to = interval.span.to
    } else {
      found.push(Run { span: interval.span, heat })
    }
  }

  found
}

var outlook = Outlook.section

pub view Underground(recut: Recut, course: Course, selected: Span) {
  live camera = Camera(course, recut.whole, @outlook)
  live gauge = Gauge { most: paint.highest_grade }
  live colored = runs(recut, work.profile, @gauge)
  live marker = @camera.place(course.position(intervals.middle(selected)))
  live start = @camera.place(course.position(F64(recut.whole.from)))
  live caption = match @outlook {
    :section => "RL, along {(@camera.bearing.to_degrees().round().to_int_clamped().floor_mod(360)).zero_pad(3)}°"
    :plan => "Northing, from above"
  }

  <figure>
    <div class="row">
      <div class="segmented" role="group" aria-label="Outlook">
        for option in Outlook.all {
          <button class="small" aria-pressed={@outlook == option} on.click={@outlook = option}>
            {option.label}
          </button>
        }
      </div>
      <small class="caption">{@caption}</small>
    </div>
    <svg
      viewBox="{-gutter} 0 {gutter + trace.width} {trace.height}"
      role="img"
      aria-label="The hole's course underground"
    >
      for level in @camera.grid() {
        y = @camera.y_of(F64(level))
        <line x1={-gutter} x2={trace.width} y1={y} y2={y}/>
        <text x={4.0 - gutter} y={y - 3.0}>"{level}"</text>
      }
      for run in @colored key run.span.from {
        <polyline
          class="heat-{run.heat else -1}"
          class.ungraded={run.heat is none}
          points={@camera.line(course, run.span)}
        />
      }
      <circle class="start" cx={@start.x} cy={@start.y} r="3.5"/>
      <circle class="marker" cx={@marker.x} cy={@marker.y} r="8"/>
    </svg>
    if paint.highest_grade > 0 { <HeatKey gauge={@gauge}/> }
  </figure>
}

view HeatKey(gauge: Gauge) {
  <figcaption aria-label="The grade at which each color begins">
    for heat, grade in gauge.heat_starts() key heat {
      <span class="heat-{heat}">{figures.rough_grade(grade)}</span>
    }
  </figcaption>
}

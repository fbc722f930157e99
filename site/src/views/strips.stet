// The strips, side by side, from the rows as they were pasted to the even intervals.
import icons { Icon }
import page
import ../report/figures
import ../report/layout { Gauge, Scale }
import ../report/outcomes
import ../rules/pipeline { Recut }
import ../rules/span { Span }
import ../screen
import ../work
import ./columns
import ./paint

// These are in pixels for a meter. At the usual scale, a 1 m sample has room for its figure.
const usual_scale = 17.0
const closest_scale = 400.0

// The height of the headings and margins in strips.css.
const frame_height = 70.0

// The strips are drawn for a tall window and a little more, and again each time they've been
// scrolled by a step.
const scroll_step = 400.0
const drawn_height = 2800.0

var chosen_scale: F64? = none
var is_logarithmic = false

fn visible_height() -> F64 {
  max(100.0, (page.rect("#strips")?.height else 0.0) - frame_height)
}

pub view Strips(recut: Recut, selected: Span) {
  var scrolled = 0.0

  // A short hole starts out large enough to fill the window.
  live fitting_scale = 480.0 * 1000.0 / F64(recut.whole.length())

  // Zooming out stops once the hole fits, or before there are more intervals than could be drawn.
  live widest_scale =
    min(closest_scale, max(@fitting_scale / 2.0, 250.0 / F64(work.choices.length)))
  live scale = Scale {
    whole: recut.whole,
    pixels_per_meter: (@chosen_scale else max(usual_scale, @fitting_scale)).clamp(
      @widest_scale, closest_scale,
    ),
  }

  live drawn_from = ((@scrolled / scroll_step).floor() - 1.0) * scroll_step
  live shown = @scale.between(@drawn_from, @drawn_from + drawn_height)
  live gauge = Gauge { most: paint.highest_grade, is_logarithmic: @is_logarithmic }
  live boundaries = outcomes.boundaries(recut)

  // The depth in the middle of the window stays there.
  fn zoom_to(pixels_per_meter: F64) {
    middle = @scale.depth_at(@scrolled + visible_height() / 2.0)
    @chosen_scale = pixels_per_meter
    center_on(middle)
  }

  fn center_on(depth: Int) {
    furthest = max(0.0, @scale.y(recut.whole.to) - visible_height())
    @scrolled = (@scale.y(depth) - visible_height() / 2.0).clamp(0.0, furthest)
    Window.scroll("strips", 0, @scrolled.to_int_clamped())
  }

  task reveal_selection {
    restart on screen.selected_depth

    depth = screen.selected_depth else return
    await next_draw()
    if not (0.0 <= @scale.y(depth) - @scrolled <= visible_height()) { center_on(depth) }
  }

  <div class="strips-frame">
    <columns.Undrawn/>
    <div
      id="strips"
      role="group"
      aria-label="Strips"
      tabindex="0"
      on.scroll={@scrolled = event.top}
      on.keydown.up.prevent={screen.step(-1)}
      on.keydown.down.prevent={screen.step(1)}
    >
      <Headings gauge={@gauge}/>
      <div
        class="plot"
        role="presentation"
        on.click={screen.select(@scale.depth_at(event.y))}
        style.height="{@scale.y(recut.whole.to)}px"
      >
        <div class="depths"><columns.Depths scale={@scale} shown={@shown}/></div>
        <div class="logged pasted"><columns.LoggedRocks scale={@scale} shown={@shown}/></div>
        <div class="rocks"><columns.SettledRocks recut={recut} scale={@scale} shown={@shown}/></div>
        <div class="reported pasted">
          if work.element is some(element) and work.profile is some(profile) {
            <columns.ReportedAssays
              element={element}
              profile={profile}
              scale={@scale}
              shown={@shown}
            />
          }
        </div>
        <div class="assays">
          if work.profile is some(profile) {
            <columns.SettledAssays profile={profile} gauge={@gauge} scale={@scale} shown={@shown}/>
          }
        </div>
        <div class="even">
          <columns.EvenIntervals
            recut={recut}
            profile={work.profile}
            gauge={@gauge}
            scale={@scale}
            shown={@shown}
          />
        </div>
        <div class="shares">
          if work.profile is some(profile) {
            <columns.SampledShares recut={recut} profile={profile} scale={@scale} shown={@shown}/>
          }
        </div>
        for depth in @boundaries if @shown.has(depth) {
          <i class="boundary" style.top="{@scale.y(depth)}px"></i>
        }
        <i
          class="selection"
          style.top="{@scale.y(selected.from)}px"
          style.height="{@scale.pixels(selected.length())}px"
        ></i>
      </div>
    </div>
    <div class="row tools">
      <span class="key"><i class="boundary"></i>"Protected boundary"</span>
      <label>
        <input type="checkbox" role="switch" checked={edit @is_logarithmic}/>"Log scale"
      </label>
      <button
        class="ghost small"
        on.click={zoom_to(visible_height() * 1000.0 / F64(recut.whole.length()))}
      >
        "Whole hole"
      </button>
      <button
        class="ghost small icon"
        aria-label="Zoom out"
        disabled={@scale.pixels_per_meter <= @widest_scale}
        on.click={zoom_to(@scale.pixels_per_meter / 1.6)}
      >
        <Icon name={icons.zoom_out}/>
      </button>
      <button
        class="ghost small icon"
        aria-label="Zoom in"
        disabled={@scale.pixels_per_meter >= closest_scale}
        on.click={zoom_to(@scale.pixels_per_meter * 1.6)}
      >
        <Icon name={icons.zoom_in}/>
      </button>
    </div>
  </div>
}

view Headings(gauge: Gauge) {
  live name = work.element?.name else "Assays"
  live range = if work.element is none { "" } else { "0 to {figures.exact_grade(gauge.most)}" }

  <div class="headings">
    <div><b>"Depth"</b><small>"m"</small></div>
    <div class="pasted"><b>"Rock"</b><small>"as logged"</small></div>
    <div><b>"Rock"</b><small>"settled"</small></div>
    <div class="pasted"><b>{@name}</b><small>"as reported"</small></div>
    <div><b>{@name}</b><small>"settled"</small></div>
    <div class="answer"><b>"Even intervals"</b><small>{@range}</small></div>
    <div class="answer"><b>"Sampled"</b><small>"share"</small></div>
  </div>
}

// Every hole of the program as a table, for the element that's showing.
import fields
import extra/data_table { Query }
import ../report/figures
import ../report/program { Summary }
import ../rules/core { Grade }
import ../rules/totals
import ../screen
import ../work
import ./labels { GradeText, metal_label, share_text }

// The table sorts by these fields, so they're numbers and not text.
data Line {
  name: Text,
  length: Int,
  intervals: Int,
  sampled: Int,
  share: F64?,
  metal: Int,
  mean: Grade?,
  left_out: Int,
  to_check: Int,
  placing: Text,
}

Line is fields.Fields

fn line_of(summary: Summary, element: Size) -> Line {
  own = totals.add_up([summary.measures], element)
  Line {
    name: summary.name,
    length: own.length,
    intervals: own.intervals,
    sampled: own.sampled,
    share: if own.length == 0 { none } else { F64(own.sampled) / F64(own.length) },
    metal: Int(own.metal),
    mean: own.mean(),
    left_out: summary.left_out,
    to_check: summary.to_check,
    placing: summary.placing.label,
  }
}

// The order outlasts a look at one hole.
var query = Query {}

pub view HoleTable() {
  live lines = work.summaries.map(summary => line_of(summary, work.element_index))

  // The figures are narrow, so that the names have room in a window 1440 px wide.
  live columns = [
    data_table.column("name", "HoleID"),
    data_table.column("length", "Length", width: 100),
    data_table.column("intervals", "Intervals", width: 104),
    data_table.column("share", "Sampled", width: 104),
    data_table.column("metal", metal_label(), width: 170),
    data_table.column("mean", "Mean", width: 96),
    data_table.column("left_out", "Left out", width: 96),
    data_table.column("to_check", "Check", width: 88),
    data_table.column("placing", "Position", width: 132),
  ]
  live table = data_table.table(
    @lines,
    line => line.name,
    @columns,
    @query,
    is_paged: false,
    on.query: @query = value,
  )

  <data_table.Table table={@table} label="Holes" class="holes">
    view cell(line, field) {
      match field {
        "name" => <HoleName name={line.name}/>
        "length" => "{figures.meters(line.length)}"
        "intervals" => "{line.intervals.with_commas()}"
        "share" => "{share_text(line.sampled, line.length)}"
        "metal" => "{figures.metal(line.metal)}"
        "mean" => <GradeText grade={line.mean} is_over_range={false}/>
        "left_out" => <NoteLink
          hole={line.name}
          count={line.left_out}
          kind="left out"
          tone="danger"
        />
        "to_check" => <NoteLink
          hole={line.name}
          count={line.to_check}
          kind="to check"
          tone="warning"
        />
        else => "{line.placing}"
      }
    }
  </data_table.Table>
}

view HoleName(name: Text) {
  <span class="hole">
    <input
      type="checkbox"
      aria-label="Tick {name}"
      checked={work.ticks.has(name)}
      on.change={work.tick([name], checked)}
    />
    <button class="link" on.click={screen.show_hole(name, :strips)}>{name}</button>
  </span>
}

view NoteLink(hole: Str, count: Int, kind: Str, tone: Literal) {
  <button
    class="link"
    aria-label="{count} {kind} in {hole}"
    on.click={screen.show_hole(hole, :notes)}
  >
    <span class={if count == 0 { "muted" } else { "badge {tone}" }}>
      "{count.with_commas()}"
    </span>
  </button>
}

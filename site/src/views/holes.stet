// The Holes tab: which holes are ticked, their totals, and the ways to export them.
import icons { Icon }
import ../report/figures
import ../rules/totals
import ../work
import ./exporting
import ./hole_table { HoleTable }
import ./labels { metal_label, share_text }

pub view Holes() {
  live count = work.hole_names.count(name => work.ticks.has(name))
  live can_export = work.tables_naming_no_hole.is_empty()
    and work.ticked.any(summary => summary.measures.intervals > 0)

  <div class="summary">
    if work.tables_naming_no_hole.is_empty() { <TickedTotals/> }
    for kind in work.tables_naming_no_hole {
      <p class="alert warning" role="alert">
        "The {kind.label} table names no holes, so its rows would count in every hole. It needs a HoleID column."
      </p>
    }
  </div>
  <div class="row">
    <label class="all">
      <input
        type="checkbox"
        aria-label="Tick all holes"
        checked={@count == work.hole_names.size}
        indeterminate={0 < @count < work.hole_names.size}
        on.change={work.tick(work.hole_names, checked)}
      />
      <span role="status">"{@count} of {work.hole_names.size} holes ticked"</span>
    </label>
    <div class="row end">
      <button class="ghost" disabled={not @can_export} on.click={exporting.copy_program()}>
        <Icon name={icons.clipboard_copy}/>"Copy ticked holes"
      </button>
      <button disabled={not @can_export} on.click={exporting.download_program()}>
        <Icon name={icons.download}/>"Export ticked holes"
      </button>
    </div>
  </div>
  if work.can_list_holes {
    <HoleTable/>
  } else {
    <p class="empty">
      "Until then, there are too many shared rows to work out each hole's figures."
    </p>
  }
}

view TickedTotals() {
  live total = totals.add_up(work.ticked.map(summary => summary.measures), work.element_index)

  <dl class="stats totals" aria-label="Totals of the ticked holes">
    <div><dt>"Logged length"</dt><dd>"{figures.meters(@total.length).with_commas()} m"</dd></div>
    <div><dt>"Intervals"</dt><dd>{@total.intervals.with_commas()}</dd></div>
    <div><dt>"Sampled"</dt><dd>{share_text(@total.sampled, @total.length)}</dd></div>
    <div><dt>{metal_label()}</dt><dd>{figures.metal(@total.metal)}</dd></div>
    <div>
      <dt>"Mean {work.element?.name else "grade"}"</dt>
      <dd>{@total.mean().map(grade => figures.grade(grade)) else "No grade"}</dd>
    </div>
  </dl>
}

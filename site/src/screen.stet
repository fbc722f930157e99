// What the person is looking at.
import ./rules/pipeline { Recut }
import ./rules/span { Depth }
import ./tables/drilling { Kind }
import ./work

pub table Panel | label: Str {
  tables        | "Tables"
  holes         | "Holes"
  strips        | "Strips"
  intervals     | "Intervals"
  notes         | "Notes"
}

var chosen_panel = Panel.strips

pub live panels = Panel.all.filter(offered => offered != :holes or work.hole_names.size > 1)

// An Undo or another tab may take the holes away while they're showing.
pub live panel = if @panels.has(@chosen_panel) { @chosen_panel } else { Panel.strips }

// The line that the tables were opened to show.
pub var sought_line: (Kind, Size)? = none

// The selection is kept as a depth, so it stays put when the hole is cut another way.
pub var selected_depth: Depth? = none

// The position of the selected interval, which is the richest until one is chosen.
pub fn selected_in(recut: Recut) -> Size {
  if @selected_depth is some(depth) and recut.whole.has(depth) {
    return recut.intervals.bands.partition_point(interval => interval.span.to <= depth)
  }

  tallies = work.profile?.tallies else return 0
  List.filled_by(tallies.size, i => i).max_by(i => tallies[i].grade() else -1) else 0
}

pub fn select(depth: Depth) { @selected_depth = depth }

// Selects the interval that's `count` further down, if there is one.
pub fn step(count: Int) {
  recut = work.recut else return
  next = recut.intervals.bands.get(selected_in(recut) + count) else return
  select(next.span.from)
}

pub fn show_depth(depth: Depth) {
  select(depth)
  show(:strips)
}

pub fn show_hole(name: Str, next: Panel) {
  work.choose_hole(name)
  show(next)
}

pub fn show(next: Panel) { (@chosen_panel, @sought_line) = (next, none) }

pub fn show_line(kind: Kind, line: Size) { (@chosen_panel, @sought_line) = (:tables, (kind, line)) }

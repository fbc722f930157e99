// What the person is looking at.
import ./tables/drilling { Kind }

pub table Panel | label: Str {
  tables        | "Tables"
  strips        | "Strips"
  intervals     | "Intervals"
  notes         | "Notes"
}

pub var panel = Panel.strips

// The line that the tables were opened to show.
pub var sought_line: (Kind, Size)? = none

pub fn show(next: Panel) { (@panel, @sought_line) = (next, none) }

pub fn show_line(kind: Kind, line: Size) { (@panel, @sought_line) = (:tables, (kind, line)) }

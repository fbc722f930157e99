// What the person is looking at.

pub table Panel | label: Str {
  tables        | "Tables"
  intervals     | "Intervals"
}

pub var panel = Panel.intervals

pub fn show(next: Panel) { @panel = next }

// A note tells a person about their rows, so that nothing is changed without a word. Each level's
// notes come from the file of that name in notes/, where `about_hole` gathers them.
import ../rules/span { Span }
import ../tables/drilling { Kind }

pub table Level | label: Str {
  left_out      | "Left out"
  to_check      | "Check"
  settled       | "Settled"
}

// `line` is a line of the `source` table, and `span` is where in the hole the note is about.
pub data Note { level: Level, source: Kind, text: Text, line: Size? = none, span: Span? = none }

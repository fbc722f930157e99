// The text of the four tables, just as it was pasted.
import json { Json }
import ./drilling { Kind }

pub data Pasted { rocks: Text = "", assays: Text = "", survey: Text = "", collar: Text = "" }
pub Pasted is Json

const example_rocks: Str = embed "../example/rocks.csv"
const example_assays: Str = embed "../example/assays.csv"
const example_survey: Str = embed "../example/survey.csv"
const example_collar: Str = embed "../example/collar.csv"

// A made-up gold hole, with most of the things that go wrong in a real one.
pub const example = Pasted {
  rocks: example_rocks,
  assays: example_assays,
  survey: example_survey,
  collar: example_collar,
}

pub fn Pasted.text_of(self, kind: Kind) -> edit Text {
  match kind {
    :rocks => @rocks
    :assays => @assays
    :survey => @survey
    :collar => @collar
  }
}

// A text field ends every line in LF, whatever its file had, and lines are counted as it shows
// them. A script on Windows that writes CR LF in text mode ends its lines in CR CR LF, which would
// otherwise count as two.
pub fn Pasted.with_plain_line_ends(self) -> Pasted {
  var plain = Pasted {}
  for kind in Kind.all {
    plain.text_of(kind) =
      @text_of(kind).replace("\r\r\n", "\n").replace("\r\n", "\n").replace("\r", "\n")
  }

  plain
}

test "all of the example can be read" {
  expect drilling.read_rocks(example.rocks).problems.is_empty()
  expect drilling.read_assays(example.assays).rows.problems.is_empty()
  expect drilling.read_survey(example.survey).problems.is_empty()
  expect drilling.read_collars(example.collar).rows.problems.is_empty()
}

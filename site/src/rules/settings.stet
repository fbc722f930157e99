// The choices that a geologist makes about each stage.
import json { Json }
import ./cut { Leftover }
import ./lab { Conventions, Limit }
import ./names
import ./overlay { Precedence }
import ./rock { Role }
import ./samples { Retests }
import ./span { Span }
import ./splits { Splitting }

// Anything finer than 10 cm is shorter than the samples, and would swamp the page with rows.
pub type Length = Int where 100 <= it <= 1_000_000

pub data Settings {
  rock_overlaps: Precedence = :shorter,
  roles: Map<Text, Role> = Map(),  // By a code's key, for those that have been chosen.
  conventions: Conventions = Conventions {},
  limits: Map<Text, Limit> = Map(),  // By element, for a result such as BDL.
  retests: Retests = :latest,
  sample_overlaps: Precedence = :later,
  length: Length = 2000,
  leftover: Leftover = :spread,
  splitting: Splitting = :allowed,
  is_down_negative: Bool = true,
}

pub Settings is Json

// How the stages start. The fields' own defaults say what saved choices mean if they leave a field
// out, so those can't change.
pub const starting = Settings { sample_overlaps: :shorter }

// A rock is never blended until the geologist says so.
pub fn Settings.role(self, code: Str) -> Role {
  spec chosen = @roles.get(names.key(code))
  claim if chosen is some(role) { result == role } else { result != :blended }

  @roles.get(names.key(code)) else rock.usual_role(code)
}

// As the stages start, a resplit counts in place of the sample that it came from, wherever their
// rows are in the table.
pub proof fn resplits_count(part: Span, part_line: Size, whole: Span, whole_line: Size) {
  require whole.contains(part) and part != whole
  claim starting.sample_overlaps.prefers(part, part_line, whole, whole_line)
}

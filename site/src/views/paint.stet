// The colors of rocks and grades, which style.css defines.
import ../rules/core { Grade }
import ../rules/rock { Rock }
import ../work

const rock_colors = 14

// A code keeps its color from one hole to the next.
live code_numbers = {
  codes = work.tables.rock_codes.values()
  Map.of(List.filled_by(codes.size, i => i), i => (codes[i], i))
}

// The settled samples and the even intervals share a scale, which ends here.
pub live highest_grade: Grade = (work.profile?.core.bands
    .filter_map(band => if band.value is :assayed(sample) { some(sample.grade) } else { none })
    .max())
  else 0

pub fn rock_class(logged: Rock?) -> HtmlName {
  known = logged else return "rock unlogged"
  if known.role == :lost { return "rock lost" }
  "rock rock-{(@code_numbers.get(known.code) else 0) % rock_colors}"
}

pub view RockSwatch(code: Str) {
  <i class="swatch {rock_class(Rock { code, role: work.choices.role(code) })}"></i>
}

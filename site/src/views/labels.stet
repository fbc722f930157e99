// The ways of showing a grade or a share that several views have in common.
import ../report/figures
import ../rules/core { Grade }
import ../work

pub view GradeText(grade: Grade?, is_over_range: Bool) {
  if grade is some(known) {
    if is_over_range { ">" }
    {figures.grade(known)}
  } else {
    <span class="muted">"no grade"</span>
  }
}

pub fn metal_label() -> Text { "{work.element?.name else "Grade"} × metres" }

// There's no length if no hole is ticked, or the holes were only surveyed.
pub fn share_text(sampled: Int, length: Int) -> Text {
  if length == 0 { "–" } else { "{figures.share(sampled, length)}%" }
}

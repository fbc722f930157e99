// Tells a newcomer that they're looking at an example, and how to start on their own hole.
import ../screen
import ../tables/pasted { Pasted }
import ../work

fn start_afresh() {
  work.replace_tables(Pasted {}, "Cleared the example.")
  screen.show(:tables)
}

pub view Welcome() {
  if work.is_example {
    <span class="muted wide-only">"A made-up gold hole, to show how it works."</span>
    <button class="small" on.click={start_afresh()}>"Paste your own"</button>
  }
}

// The totals before and after recutting, so that a person can see that they agree.
import ../report/figures
import ../rules/composite
import ../rules/core
import ../rules/pipeline { Profile, Recut }
import ../work

pub view Ledger(recut: Recut) {
  live lengths = recut.intervals.bands.sum(interval => interval.span.length())

  <dl class="stats ledger">
    <div>
      <dt>"Logged length"</dt>
      <dd>"{figures.meters(recut.whole.length())} m"</dd>
      <dd>"Recut: {figures.meters(@lengths)} m"</dd>
    </div>
    if work.profile is some(profile) { <GradeTotals recut={recut} profile={profile}/> }
  </dl>
}

view GradeTotals(recut: Recut, profile: Profile) {
  live before = core.weigh(profile.core, recut.whole)
  live after = composite.rounded_metal(profile.tallies)
  live unsampled = recut.whole.length() - @before.sampled - @before.lost

  <div>
    <dt>"{profile.name} × metres"</dt>
    <dd>{figures.metal(@before.metal)}</dd>
    <dd>"Recut and rounded: {figures.metal(@after)}"</dd>
  </div>
  <div>
    <dt>"Sampled"</dt>
    <dd>"{figures.share(@before.sampled, recut.whole.length())}%"</dd>
    <dd>
      "{figures.short_meters(@unsampled)} m unsampled, {figures.short_meters(@before.lost)} m lost"
    </dd>
  </div>
  <div>
    <dt>"Mean {profile.name}"</dt>
    <dd>{@before.grade().map(grade => figures.grade(grade)) else "No grade"}</dd>
    <dd>"Over {figures.short_meters(@before.sampled)} m of samples"</dd>
  </div>
}

// The bar along the top, with the hole's name and the ways to export it.
import icons { Icon }
import ../work
import ./exporting
import ./welcome { Welcome }

pub view Header() {
  <header class="top-bar">
    <img src="/icon.svg" alt="" width="28" height="28"/>
    <h1>"Drill Logs to Even Intervals"</h1>
    if work.hole_names.size > 1 {
      <select aria-label="Hole" value={work.drilled.name} on.change={work.choose_hole(value)}>
        for name in work.hole_names { <option value={name}>{name}</option> }
      </select>
    } else if not work.drilled.name.is_empty() {
      <span class="badge hole-name">{work.drilled.name}</span>
    }
    <Welcome/>
    <div class="row end">
      <button class="ghost" disabled={work.recut is none} on.click={exporting.copy_hole()}>
        <Icon name={icons.clipboard_copy}/>"Copy"
      </button>
      <button class="primary" disabled={work.recut is none} on.click={exporting.download_hole()}>
        <Icon name={icons.download}/>"Export CSV"
      </button>
    </div>
  </header>
}

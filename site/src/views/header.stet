// The bar along the top, with the hole's name and the ways to export it.
import browser
import icons { Icon }
import widgets/dialog
import widgets/toasts
import ../report/export
import ../work
import ./welcome { Welcome }

// A row that was left out changes the answer, and the exported table wouldn't show that.
pub fn agrees_to_go_on() -> Bool {
  if work.left_out.is_empty() { return true }
  await dialog.confirm(
    "Some of what you pasted was left out",
    detail: "{work.left_out.size.with_noun("thing", "things")} couldn't be read, so the intervals may be wrong there. See Notes for the lines.",
    accept: "Go on anyway",
  )
}

action download() {
  skip if running

  if not await agrees_to_go_on() { return }
  recut = work.recut else return
  text = export.write(work.drilled, recut, work.course, ',')
  Files.download(File([text], export.file_name(work.drilled)))
}

action copy_table() {
  skip if running

  if not await agrees_to_go_on() { return }
  recut = work.recut else return
  if await Clipboard.write(export.write(work.drilled, recut, work.course, '\t')) {
    toasts.show("Copied. Paste it into a spreadsheet.", kind: :success)
  } else {
    toasts.show("This browser wouldn't copy it. Export the CSV instead.", kind: :error)
  }
}

pub view Header() {
  <header class="top-bar">
    <img src="/icon.svg" alt="" width="28" height="28"/>
    <h1>"Drill Logs to Even Intervals"</h1>
    if work.hole_names.size > 1 {
      <select aria-label="Hole" value={work.drilled.name} on.change={work.choose_hole(value)}>
        for name in work.hole_names { <option value={name}>{name}</option> }
      </select>
    } else if not work.drilled.name.is_empty() {
      <span class="badge hole-name">{work.drilled.name}</span>
    }
    <Welcome/>
    <div class="row end">
      <button class="ghost" disabled={work.recut is none} on.click={copy_table()}>
        <Icon name={icons.clipboard_copy}/>"Copy"
      </button>
      <button class="primary" disabled={work.recut is none} on.click={download()}>
        <Icon name={icons.download}/>"Export CSV"
      </button>
    </div>
  </header>
}

// The ways that a table leaves the page, for one hole or for all that are ticked.
import browser
import csv
import widgets/dialog
import widgets/toasts
import ../report/export
import ../report/hole { Hole }
import ../report/program
import ../report/warnings { Warning }
import ../work

// A row that was left out changes the answer, and the exported table wouldn't show that.
pub fn agrees_to_go_on() -> Bool {
  await accepts(warnings.about_left_out(work.left_out_notes.size))
}

pub fn agrees_to_go_on_with(holes: [Hole]) -> Bool {
  await accepts(warnings.about_program(work.tables, holes))
}

fn accepts(warning: Warning?) -> Bool {
  asked = warning else return true
  await dialog.confirm(asked.title, detail: asked.detail, accept: "Go on anyway")
}

pub action download() {
  skip if running

  if not await agrees_to_go_on() { return }
  recut = work.recut else return
  text = export.write(work.drilled, recut, work.course, ',')
  Files.download(File([text], export.file_name(work.drilled)))
}

pub action copy_table() {
  skip if running

  if not await agrees_to_go_on() { return }
  recut = work.recut else return
  await put_on_clipboard(export.write(work.drilled, recut, work.course, '\t'))
}

// The holes are picked before the question, so another browser tab can't change what's agreed to.
fn ticked_table(separator: csv.Separator) -> Text? {
  holes = program.to_export(work.tables, work.ticks)
  if holes.is_empty() or not await agrees_to_go_on_with(holes) { return none }
  export.write_program(holes, work.choices, separator)
}

pub action download_ticked() {
  skip if running

  text = await ticked_table(',') else return
  Files.download(File([text], export.program_file_name))
}

pub action copy_ticked() {
  skip if running

  text = await ticked_table('\t') else return
  await put_on_clipboard(text)
}

fn put_on_clipboard(text: Text) {
  if await Clipboard.write(text) {
    toasts.show("Copied. Paste it into a spreadsheet.", kind: :success)
  } else {
    toasts.show("This browser wouldn't copy it. Export the CSV instead.", kind: :error)
  }
}

// The ways that a table leaves the page, for the chosen hole or for the program's ticked holes.
import browser
import csv
import widgets/dialog
import widgets/toasts
import ../report/export
import ../report/hole { Hole }
import ../report/program
import ../report/warnings { Warning }
import ../work

// A row that was left out changes the answer, and the exported table wouldn't show that.
pub fn agrees_to_export_hole() -> Bool {
  await accepts(warnings.about_left_out(work.left_out_notes.size))
}

pub fn agrees_to_export_program(holes: [Hole]) -> Bool {
  await accepts(warnings.about_program(work.tables, holes))
}

fn accepts(warning: Warning?) -> Bool {
  asked = warning else return true
  await dialog.confirm(asked.title, detail: asked.detail, accept: "Go on anyway")
}

fn hole_export(separator: csv.Separator) -> Text? {
  if not await agrees_to_export_hole() { return none }
  export.write_hole(work.drilled, try work.recut, work.course, separator)
}

// The holes are picked before the question, so another browser tab can't change what's agreed to.
fn program_export(separator: csv.Separator) -> Text? {
  holes = program.to_export(work.tables, work.ticks)
  if holes.is_empty() or not await agrees_to_export_program(holes) { return none }
  export.write_program(holes, work.choices, separator)
}

pub action download_hole() {
  skip if running

  text = await hole_export(',') else return
  Files.download(File([text], export.hole_file_name(work.drilled)))
}

pub action copy_hole() {
  skip if running

  text = await hole_export('\t') else return
  await put_on_clipboard(text)
}

pub action download_program() {
  skip if running

  text = await program_export(',') else return
  Files.download(File([text], export.program_file_name))
}

pub action copy_program() {
  skip if running

  text = await program_export('\t') else return
  await put_on_clipboard(text)
}

fn put_on_clipboard(text: Text) {
  if await Clipboard.write(text) {
    toasts.show("Copied. Paste it into a spreadsheet.", kind: :success)
  } else {
    toasts.show("This browser wouldn't copy it. Export the CSV instead.", kind: :error)
  }
}

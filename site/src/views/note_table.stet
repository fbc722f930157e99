// Every note, with links to its line and its depth.
import fields
import extra/data_table
import ../report/figures
import ../report/notes { Level, Note }
import ../screen
import ../work

data Line { index: Int, level: Text, source: Text, text: Text }
Line is fields.Fields

table tone(level: Level) -> Literal {
  :left_out => "badge danger"
  :to_check => "badge warning"
  :settled  => "badge"
}

const columns = [
  data_table.column("level", "Kind", sortable: false, width: 90),
  data_table.column("source", "Table", sortable: false, width: 200),
  data_table.column("text", "Note", sortable: false, cell_class: "wrap"),
  data_table.actions_column("Depth", width: 80),
]

pub view NoteTable() {
  live lines = List.filled_by(work.all_notes.size, index => {
    note = work.all_notes[index]
    Line { index, level: note.level.label, source: note.source.label, text: note.text }
  })

  live table = data_table.table(@lines, line => "{line.index}", columns, is_paged: false)

  <data_table.Table
    table={@table}
    label="Notes"
    class="notes"
    empty="Every row was used just as it was pasted."
  >
    view cell(line, field) {
      note = work.all_notes.get(line.index) else return
      match field {
        "level" => <span class={tone(note.level)}>{line.level}</span>
        "source" => <Source note={note}/>
        "text" => "{line.text}"
        else => if note.span is some(span) {
          <button
            class="link"
            aria-label="Show {figures.depths(span)}"
            on.click={screen.show_depth(span.from)}
          >
            "Show"
          </button>
        }
      }
    }
  </data_table.Table>
}

view Source(note: Note) {
  <button class="link" on.click={screen.show_line(note.source, note.line else 1)}>
    {note.source.label}
    if note.line is some(line) { ", line {line}" }
  </button>
}

// The four tables, as text to paste and correct.
import icons { Icon }
import uploads
import extra/code_view { CodeField, Mark }
import widgets/toasts
import ../screen
import ../tables/drilling { Kind }
import ../tables/pasted { Pasted }
import ../tables/table { Table }
import ../work

// A wholly wrong table has a problem on every line, and the first few are enough to show why.
const most_problems = 5

table hint(kind: Kind) -> Str {
  :rocks  => "From\tTo\tRock\n0\t12.4\tSAP\n12.4\t30\tBAS"
  :assays => "From\tTo\tAu_ppm\n0\t1\t<0.01\n1\t2\t1.35"
  :survey => "Depth\tAzimuth\tDip\n0\t90\t-60\n30\t91.5\t-58"
  :collar => "East\tNorth\tRL\n356420.5\t6594180.2\t372.8"
}

action open_file(kind: Kind, files: List<File>) {
  queue if running

  if files.size > 1 {
    toasts.show("Drop one file at a time. To join two, paste one under the other.", kind: :error)
    return
  }

  file = files.first() else return
  name = Files.name(file)
  if await Files.read_text(file) is some(text) {
    var next = copy work.texts
    next.text_of(kind) = text
    work.replace_tables(next, "Opened {name}.")
  } else {
    toasts.show("{name} isn't UTF-8 text. Copy its cells, and paste them here.", kind: :error)
  }
}

pub view Editor() {
  task go_to_line {
    (kind, line) = screen.sought_line else return
    above = work.texts.text_of(kind).split_inclusive('\n')
    Window.place_caret("table-{kind.name}", above[..min(line - 1, above.size)].join(""))
    Window.focus("table-{kind.name}")
  }

  <div class="row intro">
    <p class="muted">
      "Paste each table from a spreadsheet with its headings, or drop a CSV file on it. Depths are in metres. Nothing leaves this browser."
    </p>
    <button
      class="ghost small"
      disabled={work.is_example}
      on.click={work.replace_tables(pasted.example, "Loaded the example hole.")}
    >
      "Load the example"
    </button>
    <button
      class="ghost small"
      disabled={work.texts == Pasted {}}
      on.click={work.replace_tables(Pasted {}, "Cleared the tables.")}
    >
      "Clear all"
    </button>
  </div>
  <div class="tables">
    <TableField kind={:rocks} found={work.tables.rocks}/>
    <TableField kind={:assays} found={work.tables.assays.rows}/>
    <TableField kind={:survey} found={work.tables.survey}/>
    <TableField
      kind={:collar}
      found={work.tables.collars.rows}
      planned={work.tables.collars.planned}
    />
  </div>
}

view TableField<T: Copy + Owned>(kind: Kind, found: Table<T>, planned: Int = 0) {
  live text = work.texts.text_of(kind)
  live problems = found.problems.sorted_by(problem => problem.line)
  live marks = {
    lines = @text.lines()
    @problems.map(problem => Mark {
      line: problem.line,
      start: 0,
      end: lines.get(problem.line - 1)?.size else 0,
    })
  }

  // The field needs a var of its own, which follows a file that's opened, an Undo or another tab.
  var draft = Text(work.texts.text_of(kind))
  task follow_text {
    restart on @text

    @draft = @text
  }

  <section class="table-field {kind.name}" aria-label="{kind.label} table">
    <uploads.DropZone on.files={open_file(kind, value)}>
      <header class="row">
        <h2>{kind.label}</h2>
        <span class="count muted">{found.entries.size.with_noun("row", "rows")}</span>
        <uploads.FileButton
          class="ghost small end"
          aria-label="Open a file for {kind.label}"
          accept=".csv,.tsv,.txt"
          multiple={false}
          on.files={open_file(kind, value)}
        >
          <Icon name={icons.folder_open}/>"Open file"
        </uploads.FileButton>
      </header>
      <CodeField
        id="table-{kind.name}"
        aria-label={kind.label}
        placeholder={hint(kind)}
        indent={"\t"}
        marks={@marks}
        value={edit @draft}
        on.input={work.set_text(kind, @draft)}
      />
    </uploads.DropZone>
    if not found.used.is_empty() {
      <p class="columns-read muted">
        "Reading {found.used.join(", ")}."
        if not found.ignored.is_empty() { " Ignoring {found.ignored.join(", ")}." }
        if planned > 0 { " {planned.with_noun("row has", "rows have")} no position." }
      </p>
    }
    if not @problems.is_empty() {
      <ul class="problems">
        for i, problem in @problems[..min(most_problems, @problems.size)] key i {
          <li><b>"Line {problem.line}: "</b>{problem.text}</li>
        }
        if @problems.size > most_problems { <li>"And {@problems.size - most_problems} more."</li> }
      </ul>
    }
  </section>
}

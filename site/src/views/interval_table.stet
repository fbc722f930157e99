// The even intervals as a table, for the element that's showing.
import fields
import extra/data_table
import ../report/figures
import ../report/intervals
import ../rules/core { Grade }
import ../rules/pipeline { Profile, Recut }
import ../rules/survey { Course }
import ../screen
import ../work
import ./labels { GradeText }

// The table sorts by these fields, so they're numbers and not text.
data Line {
  from: Int,
  to: Int,
  length: Int,
  rock: Text,
  grade: Grade?,
  sampled: Int,
  share: F64,
  is_over_range: Bool,
  east: F64?,
  north: F64?,
  level: F64?,
}

Line is fields.Fields

fn lines_of(recut: Recut, profile: Profile?, course: Course?) -> List<Line> {
  List.filled_by(recut.intervals.bands.size, i => {
    span = recut.intervals.bands[i].span
    sampled = profile?.tallies.get(i)?.sampled else 0
    middle = course?.position(intervals.middle(span))
    Line {
      from: span.from,
      to: span.to,
      length: span.length(),
      rock: intervals.rocks_in(recut, span),
      grade: profile?.tallies.get(i)?.grade(),
      sampled,
      share: F64(sampled) / F64(span.length()),
      is_over_range: profile is some(shown) and intervals.has_over_range(shown, span),
      east: middle?.east,
      north: middle?.north,
      level: middle?.up,
    }
  })
}

pub view IntervalTable(recut: Recut) {
  live lines = lines_of(recut, work.profile, work.course)

  // The short figures are narrow, so that all nine columns fit a window 1440 px wide.
  live columns = [
    data_table.column("from", "From", width: 96, searchable: false),
    data_table.column("to", "To", width: 96, searchable: false),
    data_table.column("length", "Length", width: 96, searchable: false),
    data_table.column("rock", "Rock", filter: true),
    data_table.column("grade", work.element?.name else "Grade", searchable: false),
    data_table.column("share", "Sampled", width: 104, searchable: false),
    data_table.column("east", "East", searchable: false),
    data_table.column("north", "North", searchable: false),
    data_table.column("level", "RL", width: 96, searchable: false),
  ]
  live table = data_table.table(@lines, line => "{line.from}", @columns, is_paged: false)

  <div class="row">
    <data_table.Filter table={@table} field="rock"/>
    <p class="muted">
      if work.drilled.collar is none {
        "Positions are of each interval's middle, in metres from the collar."
      } else {
        "Positions are of each interval's middle."
      }
      " The export also has its two ends, and every element and row."
    </p>
  </div>
  <data_table.Table table={@table} label="Even intervals" class="intervals" cards={false}>
    view cell(line, field) {
      match field {
        "from" => <button class="link" on.click={screen.show_depth(line.from)}>
          {figures.meters(line.from)}
        </button>
        "to" => "{figures.meters(line.to)}"
        "length" => "{figures.meters(line.length)}"
        "rock" => "{line.rock}"
        "grade" => <GradeText grade={line.grade} is_over_range={line.is_over_range}/>
        "share" => "{figures.share(line.sampled, line.length)}%"
        "east" => "{position_text(line.east)}"
        "north" => "{position_text(line.north)}"
        else => "{position_text(line.level)}"
      }
    }
  </data_table.Table>
}

fn position_text(value: F64?) -> Text { figures.coordinate(value else return "–", places: 2) }

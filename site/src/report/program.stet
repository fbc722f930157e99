// Sums up every hole of a drilling program. Only the summaries are kept, since they're small.
import ../rules/pipeline
import ../rules/settings { Settings }
import ../rules/ticks { Ticks }
import ../rules/totals { Measures }
import ../tables/drilling { Kind }
import ../tables/pasted { Pasted }
import ./hole { Hole, Placing, Tables }
import ./notes/left_out
import ./notes/to_check
import ./offers { Offer }

// `left_out` and `to_check` count the hole's notes of those kinds.
pub data Summary {
  name: Text,
  measures: Measures,
  left_out: Int,
  to_check: Int,
  placing: Placing,
  offer: Offer,
}

pub fn summarize(texts: Pasted, tables: Tables, settings: Settings) -> List<Summary> {
  left_out_counts = left_out.count(tables)
  tables.hole_names().map(name => {
    drilled = tables.hole(name)
    var summary = Summary {
      name,
      measures: Measures {},
      left_out: left_out_counts.shown_by([name]),
      to_check: 0,
      placing: drilled.placing(),
      offer: offers.for_hole(drilled, settings),
    }

    if pipeline.run(drilled.units, drilled.elements, settings) is some(recut) {
      summary.measures = totals.measure(recut)
      summary.to_check = to_check.about_hole(texts, tables, drilled, recut, settings).size
    }

    summary
  })
}

// Settling this many depths and results takes about four seconds.
const most_repeated = 5_000_000

// Every hole goes through all of a table that names none. If that's the assays of 200 holes, the
// page would freeze for most of a minute before it could say what's wrong.
pub fn repeats_too_much(tables: Tables) -> Bool {
  results = tables.assays.rows.shared_rows().size * tables.assays.names.size
  each_hole = tables.rocks.shared_rows().size + tables.survey.shared_rows().size + results
  each_hole * tables.hole_list.size > most_repeated
}

// The holes to export, in the Hole list's order. There are none while they'd share a table's rows.
pub fn to_export(tables: Tables, ticks: Ticks) -> List<Hole> {
  claim if any kind: Kind { tables.names_no_hole(kind) } {
    result.is_empty()
  } else {
    result.map(drilled => drilled.name) == tables.hole_names().filter(name => ticks.has(name))
  }

  if not tables.naming_no_hole().is_empty() { return [] }
  tables.hole_names().filter(name => ticks.has(name)).map(name => tables.hole(name))
}

// The page's state: what was pasted, what was chosen, and all that follows from them.
import storage
import widgets/toasts
import ./report/hole
import ./report/notes/left_out
import ./report/notes/settled
import ./report/notes/to_check
import ./report/program
import ./rules/lab { Limit }
import ./rules/names
import ./rules/pipeline
import ./rules/rock { Role }
import ./rules/settings { Settings }
import ./rules/ticks { Ticks }
import ./tables/drilling { Kind }
import ./tables/pasted { Pasted }

live saved_tables =
  storage.slot("drill-logs.tables", pasted.example, on.outside_change: withdraw_undo())

live saved_settings =
  storage.slot("drill-logs.settings", settings.starting, on.outside_change: reset_choices.stop())

live saved_ticks = storage.slot("drill-logs.ticks", Ticks {})
live saved_hole = storage.slot("drill-logs.hole", Text(""))

// It's only read as the page opens, so that two browser tabs can show different holes.
var chosen_hole = @saved_hole.value
var chosen_element = ""

// The tables as they were before each replacement that can still be undone, with the latest last.
data Replaced { before: Pasted, message: Text }
var replaced = List<Replaced>()

pub live texts = @saved_tables.value.with_plain_line_ends()
pub live choices = @saved_settings.value
pub live ticks = @saved_ticks.value
pub live is_example = @texts == pasted.example

pub live tables = hole.read(@texts)
pub live hole_names = @tables.hole_names()

pub live drilled = @tables.hole(
  @hole_names.first_where(name => names.key(name) == names.key(@chosen_hole))
    else @hole_names.first()
    else ""
)

pub live recut = pipeline.run(@drilled.units, @drilled.elements, @choices)

pub live course = @drilled.course(@choices)

// The page shows one element at a time.
pub live element_index =
  @drilled.elements.find_where(element => element.name == @chosen_element) else 0

pub live element = @drilled.elements.get(@element_index)
pub live profile = @recut?.profiles.get(@element_index)

pub live left_out_notes = left_out.about_hole(@tables, @drilled.name)

pub live all_notes = @left_out_notes
  + if @recut is some(cut) {
    to_check.about_hole(@texts, @tables, @drilled, cut, @choices)
      + settled.about_hole(@drilled.units, cut, @profile)
  } else {
    []
  }

// This recuts every hole, so only the Holes tab reads it.
pub live summaries = program.summarize(@texts, @tables, @choices)
pub live ticked = @summaries.filter(summary => @ticks.has(summary.name))
pub live can_list_holes = not program.repeats_too_much(@tables)
pub live tables_naming_no_hole = @tables.naming_no_hole()

pub fn tick(holes: [Text], is_ticked: Bool) { @saved_ticks.change(it => it.set(holes, is_ticked)) }

pub fn choose_hole(name: Str) {
  @chosen_hole = name
  @saved_hole.set(name)
}

pub fn choose_element(name: Str) { @chosen_element = name }

pub fn choose(chosen: Settings) { change_choices(it => it = copy chosen) }

pub fn choose_role(code: Str, role: Role) { change_choices(it => it.roles[names.key(code)] = role) }

// With no limit, each hole's own lowest is used again.
pub fn choose_limit(name: Str, limit: Limit?) {
  change_choices(it => if limit is some(chosen) {
    it.limits[name] = chosen
  } else {
    _ = it.limits.swap_remove(name)
  })
}

fn change_choices(change: pure fn(edit Settings)) {
  // An Undo that's still on offer would throw this choice away.
  reset_choices.stop()
  @saved_settings.change(change)
}

pub action reset_choices() {
  restart if running

  before = copy @choices
  @saved_settings.set(settings.starting)
  if await toasts.show_with_button("Reset the stages.", "Undo") { @saved_settings.set(before) }
}

pub fn set_text(kind: Kind, text: Str) {
  withdraw_undo()
  @saved_tables.change(it => it.text_of(kind) = text)
}

// Replaces the tables, and offers to bring back what was there.
pub fn replace_tables(next: Pasted, message: Str) {
  @replaced.push(Replaced { before: @texts, message })
  @saved_tables.set(next)
  offer_undo()
}

action offer_undo() {
  restart if running

  while @replaced.last()?.message is some(message)
      and await toasts.show_with_button(message, "Undo") {
    latest = @replaced.pop() else panic("whatever changes the list stops this action")
    @saved_tables.set(latest.before)
  }

  @replaced.clear()
}

// An Undo that's still on offer would throw a newer edit away.
fn withdraw_undo() {
  offer_undo.stop()
  @replaced.clear()
}

// Drill Logs to Even Intervals. This file has the page's frame, and work.stet has its state.
import widgets/dialog
import widgets/tabs
import widgets/toasts
import ./report/export
import ./rules/pipeline { Recut }
import ./screen
import ./views/editor { Editor }
import ./views/exporting
import ./views/header { Header }
import ./views/holes { Holes }
import ./views/inspector { Inspector }
import ./views/interval_table { IntervalTable }
import ./views/ledger { Ledger }
import ./views/note_table { NoteTable }
import ./views/stages { Stages }
import ./views/strips { Strips }
import ./views/underground { Underground }
import ./work

// However the table leaves the page, the person has agreed to go on without what couldn't be read.
claim before export.write_hole(_, _, _, _) { exporting.agrees_to_export_hole returned true }

claim before export.write_program(holes, _, _) {
  exporting.agrees_to_export_program(holes) returned true
}

view Page() {
  <Header/>
  <div class="workbench">
    <Stages/>
    <main>
      <div class="panel-bar">
        <tabs.Tabs
          id="panels"
          aria-label="Views"
          items={screen.panels}
          selected={screen.panel}
          on.select={screen.show(value)}
        >
          view label(panel) {
            {panel.label}
            if panel == :notes { <NoteCount/> }
          }
        </tabs.Tabs>
        <ElementPicker/>
      </div>
      <tabs.Panel id="panels" class="panel">
        if screen.panel is :strips | :intervals and work.recut is some(recut) {
          <Ledger recut={recut}/>
        }
        match (screen.panel, work.recut) {
          (:tables, _) => <Editor/>
          (:holes, _) => <Holes/>
          (:notes, _) => <NoteTable/>
          (_, none) => <NothingYet/>
          (:strips, some(recut)) => <StripsAndDetail recut={recut} key={work.drilled.name}/>
          (:intervals, some(recut)) => <IntervalTable recut={recut}/>
        }
      </tabs.Panel>
    </main>
  </div>
  <toasts.ToastList/>
  <dialog.ConfirmDialog/>
}

view StripsAndDetail(recut: Recut) {
  live index = screen.selected_in(recut)
  live selected = recut.intervals.bands[@index].span

  <div class="strips-and-detail">
    <Strips recut={recut} selected={@selected}/>
    <div class="detail">
      <Inspector recut={recut} index={@index}/>
      if work.course is some(course) {
        <Underground recut={recut} course={course} selected={@selected}/>
      } else {
        <div class="empty">
          <p>"Nothing says which way this hole goes."</p>
          <button on.click={screen.show_line(:survey, 1)}>"Add direction readings"</button>
        </div>
      }
    </div>
  </div>
}

view NoteCount() {
  live to_check = work.all_notes.count(note => note.level == :to_check)

  if not work.left_out_notes.is_empty() {
    <span class="badge danger">"{work.left_out_notes.size} left out"</span>
  } else if @to_check > 0 {
    <span class="badge warning">"{@to_check} to check"</span>
  }
}

view ElementPicker() {
  if work.drilled.elements.size > 1 and work.element is some(shown) {
    <label class="element">
      "Element"
      <select value={shown.name} on.change={work.choose_element(value)}>
        for element in work.drilled.elements key element.name {
          <option value={element.name}>{element.name}</option>
        }
      </select>
    </label>
  }
}

view NothingYet() {
  <div class="empty">
    <p>"There's no hole to recut yet."</p>
    <button on.click={screen.show(:tables)}>"Paste the tables"</button>
  </div>
}

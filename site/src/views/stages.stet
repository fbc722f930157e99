// The pipeline's stages, each with its choices and what it did.
import ../report/figures
import ../report/outcomes
import ../rules/cut { Leftover }
import ../rules/lab { Conventions, Reported, Substitute }
import ../rules/overlay { Precedence }
import ../rules/pipeline { Element }
import ../rules/rock { Role }
import ../rules/samples { Retests }
import ../rules/settings { Length, Settings }
import ../tables/cells
import ../work
import ./controls { Choice, Entry, Either }
import ./paint { RockSwatch }

pub view Stages() {
  <aside aria-label="Stages">
    <ol>
      <RockStage/>
      <DetectionStage/>
      <RetestStage/>
      <CutStage/>
      <PlaceStage/>
    </ol>
    if work.choices != settings.starting {
      <button class="ghost small" on.click={work.reset_choices()}>"Reset the stages"</button>
    }
  </aside>
}

view Stage(title: Str, outcome: Text?, children: view()) {
  <li>
    <h2>{title}</h2>
    <p class="outcome">{outcome else "Nothing to do yet"}</p>
    children()
  </li>
}

view RockStage() {
  live codes = Set.of(work.drilled.units.map(unit => unit.code)).keys()

  <Stage
    title="Settle the rock log"
    outcome={work.recut.map(recut => outcomes.of_rocks(work.drilled.units, recut))}
  >
    <Choice
      label="Rock overlaps"
      options={Precedence.all}
      name_of={option => option.label}
      chosen={work.choices.rock_overlaps}
      on.choose={work.choose(Settings { ..work.choices, rock_overlaps: value })}
    />
    <div class="roles">
      for code in @codes { <RolePicker code={code}/> }
    </div>
    if not @codes.is_empty() {
      <small>"A protected rock never shares an interval with another. Blended rocks may."</small>
    }
  </Stage>
}

view RolePicker(code: Str) {
  live role = work.choices.role(code)

  <label>
    <RockSwatch code={code}/>
    <span title={code}>{code}</span>
    <select aria-label="Role of {code}" value={@role} on.change={work.choose_role(code, value)}>
      for option in Role.all { <option value={option.name}>{option.label}</option> }
    </select>
  </label>
}

fn reports(element: Element, is_wanted: fn(Reported) -> Bool) -> Bool {
  element.assays.any(assay => is_wanted(assay.reported))
}

// The rarer choices only show when the hole has results that they'd affect.
view DetectionStage() {
  live conventions = work.choices.conventions
  live elements = work.drilled.elements
  live outcome =
    work.profile.map(profile => outcomes.of_detection(profile, work.element?.assays.size else 0))

  fn choose(changed: Conventions) {
    work.choose(Settings { ..work.choices, conventions: changed })
  }

  <Stage title="Interpret the results" outcome={@outcome}>
    <Choice
      label="Below detection"
      options={Substitute.all}
      name_of={option => option.label}
      chosen={@conventions.substitute}
      on.choose={choose(Conventions { ..@conventions, substitute: value })}
    />
    if @elements.any(element => reports(element, reported => reported is :negative(_))) {
      <Either
        label="Negatives are"
        yes="Below detection"
        no="Not sampled"
        chosen={@conventions.is_negative_below_detection}
        on.choose={choose(Conventions { ..@conventions, is_negative_below_detection: value })}
      />
    }
    if @elements.any(element => reports(element, reported => reported == :number(0))) {
      <Either
        label="Zeros are"
        yes="Real results"
        no="Not sampled"
        chosen={@conventions.is_zero_a_result}
        on.choose={choose(Conventions { ..@conventions, is_zero_a_result: value })}
      />
    }
    for element in @elements key element.name {
      if reports(element, reported => reported == :below(none)) { <LimitEntry element={element}/> }
    }
  </Stage>
}

view LimitEntry(element: Element) {
  <Entry
    label="Limit for {element.name}"
    text={
      pipeline.usual_limit(element, work.choices).map(limit => figures.exact_grade(limit)) else ""
    }
    is_valid={text => text.is_blank() or cells.limit(text) is not none}
    rule="Give a grade above zero."
    on.enter={work.choose_limit(element.name, cells.limit(value))}
  />
}

view RetestStage() {
  <Stage
    title="Settle retests and overlaps"
    outcome={work.profile.map(profile => outcomes.of_retests(profile, work.choices.retests))}
  >
    <Choice
      label="Retests"
      options={Retests.all}
      name_of={option => option.label}
      chosen={work.choices.retests}
      on.choose={work.choose(Settings { ..work.choices, retests: value })}
    />
    <Choice
      label="Sample overlaps"
      options={Precedence.all}
      name_of={option => option.label}
      chosen={work.choices.sample_overlaps}
      on.choose={work.choose(Settings { ..work.choices, sample_overlaps: value })}
    />
  </Stage>
}

fn read_length(text: Str) -> Length? { Length.of(try cells.depth(text)) }

view CutStage() {
  <Stage
    title="Recut to even lengths"
    outcome={work.recut.map(recut => outcomes.of_cutting(recut))}
  >
    <Entry
      label="Length in metres"
      text={figures.short_meters(work.choices.length)}
      is_valid={text => read_length(text) is not none}
      rule="Give a length from 0.1 to 1000 m."
      on.enter={work.choose(Settings { ..work.choices, length: read_length(value) else return })}
    />
    <Choice
      label="Leftover"
      options={Leftover.all}
      name_of={option => option.label}
      chosen={work.choices.leftover}
      on.choose={work.choose(Settings { ..work.choices, leftover: value })}
    />
  </Stage>
}

view PlaceStage() {
  live outcome: Text? = match (work.course, work.recut) {
    (some(course), some(recut)) => outcomes.of_placing(course, recut.whole.to)
    else => none
  }

  <Stage title="Place underground" outcome={@outcome}>
    <Either
      label="A downward dip"
      yes="Is negative"
      no="Is positive"
      chosen={work.choices.is_down_negative}
      on.choose={work.choose(Settings { ..work.choices, is_down_negative: value })}
    />
  </Stage>
}

// The pipeline's stages, each with its choices and what it did.
import ../report/figures
import ../report/offers
import ../report/outcomes
import ../rules/cut { Leftover }
import ../rules/lab { Conventions, Limit, Substitute }
import ../rules/overlay { Precedence }
import ../rules/rock { Role }
import ../rules/samples { Retests }
import ../rules/settings { Length, Settings }
import ../rules/splits { Splitting }
import ../screen
import ../tables/cells
import ../work
import ./controls { Choice, Entry, Either }
import ./paint { RockSwatch }

live offer = if screen.panel == :holes and work.can_list_holes {
  offers.joined(work.ticked.map(summary => summary.offer))
} else {
  offers.for_hole(work.drilled, work.choices)
}

pub view Stages() {
  <aside aria-label="Stages">
    if screen.panel == :holes {
      <small class="scope">
        "These choices are for every hole. The line under each title is about {work.drilled.name}."
      </small>
    }
    <ol>
      <RockStage/>
      <DetectionStage/>
      <RetestStage/>
      <CutStage/>
      <PlaceStage/>
    </ol>
    if work.choices != settings.starting {
      <button class="ghost small" on.click={work.reset_choices()}>"Reset the stages"</button>
    }
  </aside>
}

view Stage(title: Str, outcome: Text?, children: view()) {
  <li>
    <h2>{title}</h2>
    <p class="outcome">{outcome else "Nothing to do yet"}</p>
    children()
  </li>
}

view RockStage() {
  live codes = @offer.codes.keys()

  <Stage
    title="Settle the rock log"
    outcome={work.recut.map(recut => outcomes.of_rocks(work.drilled.units, recut))}
  >
    <Choice
      label="Rock overlaps"
      options={Precedence.all}
      name_of={option => option.label}
      chosen={work.choices.rock_overlaps}
      on.choose={work.choose(Settings { ..work.choices, rock_overlaps: value })}
    />
    <div class="roles">
      for code in @codes { <RolePicker code={code}/> }
    </div>
    if not @codes.is_empty() {
      <small>"A protected rock never shares an interval with another. Blended rocks may."</small>
    }
  </Stage>
}

view RolePicker(code: Str) {
  live role = work.choices.role(code)

  <label>
    <RockSwatch code={code}/>
    <span title={code}>{code}</span>
    <select aria-label="Role of {code}" value={@role} on.change={work.choose_role(code, value)}>
      for option in Role.all { <option value={option.name}>{option.label}</option> }
    </select>
  </label>
}

// The rarer choices only show when there are results that they'd affect.
view DetectionStage() {
  live conventions = work.choices.conventions
  live outcome =
    work.profile.map(profile => outcomes.of_detection(profile, work.element?.assays.size else 0))

  fn choose(changed: Conventions) {
    work.choose(Settings { ..work.choices, conventions: changed })
  }

  <Stage title="Interpret the results" outcome={@outcome}>
    <Choice
      label="Below detection"
      options={Substitute.all}
      name_of={option => option.label}
      chosen={@conventions.substitute}
      on.choose={choose(Conventions { ..@conventions, substitute: value })}
    />
    if @offer.has_negatives {
      <Either
        label="Negatives are"
        yes="Below detection"
        no="Not sampled"
        chosen={@conventions.is_negative_below_detection}
        on.choose={choose(Conventions { ..@conventions, is_negative_below_detection: value })}
      />
    }
    if @offer.has_zeros {
      <Either
        label="Zeros are"
        yes="Real results"
        no="Not sampled"
        chosen={@conventions.is_zero_a_result}
        on.choose={choose(Conventions { ..@conventions, is_zero_a_result: value })}
      />
    }
    for element in work.drilled.elements key element.name {
      if @offer.limits.get(element.name) is some(limits) {
        <LimitEntry name={element.name} limits={limits.keys()}/>
      }
    }
  </Stage>
}

// If the holes take different limits, none of those is shown, since it would pass for everyone's.
view LimitEntry(name: Text, limits: List<Limit?>) {
  <Entry
    label="Limit for {name}"
    text={if limits is [some(only)] { figures.exact_grade(only) } else { "" }}
    placeholder={if limits.size > 1 { "Each hole's own" } else { "" }}
    is_valid={text => text.is_blank() or cells.limit(text) is not none}
    rule="Give a grade above zero."
    on.enter={work.choose_limit(name, cells.limit(value))}
  />
}

view RetestStage() {
  <Stage
    title="Settle retests and overlaps"
    outcome={work.profile.map(profile => outcomes.of_retests(profile))}
  >
    <Choice
      label="Retests"
      options={Retests.all}
      name_of={option => option.label}
      chosen={work.choices.retests}
      on.choose={work.choose(Settings { ..work.choices, retests: value })}
    />
    <Choice
      label="Sample overlaps"
      options={Precedence.all}
      name_of={option => option.label}
      chosen={work.choices.sample_overlaps}
      on.choose={work.choose(Settings { ..work.choices, sample_overlaps: value })}
    />
  </Stage>
}

fn read_length(text: Str) -> Length? { Length.of(try cells.depth(text)) }

view CutStage() {
  <Stage
    title="Recut to even lengths"
    outcome={work.recut.map(recut => outcomes.of_cutting(recut, work.profile))}
  >
    <Entry
      label="Length in metres"
      text={figures.short_meters(work.choices.length)}
      is_valid={text => read_length(text) is not none}
      rule="Give a length from 0.1 to 1000 m."
      on.enter={work.choose(Settings { ..work.choices, length: read_length(value) else return })}
    />
    <Choice
      label="Leftover"
      options={Leftover.all}
      name_of={option => option.label}
      chosen={work.choices.leftover}
      on.choose={work.choose(Settings { ..work.choices, leftover: value })}
    />
    <Choice
      label="Samples"
      options={Splitting.all}
      name_of={option => option.label}
      chosen={work.choices.splitting}
      on.choose={work.choose(Settings { ..work.choices, splitting: value })}
    />
    if work.choices.splitting == :avoided {
      <small>"A protected boundary still splits a sample that runs across it."</small>
    }
  </Stage>
}

view PlaceStage() {
  live outcome: Text? = match (work.course, work.recut) {
    (some(course), some(recut)) => outcomes.of_placing(course, recut.whole.to)
    else => none
  }

  <Stage title="Place underground" outcome={@outcome}>
    <Either
      label="A downward dip"
      yes="Is negative"
      no="Is positive"
      chosen={work.choices.is_down_negative}
      on.choose={work.choose(Settings { ..work.choices, is_down_negative: value })}
    />
  </Stage>
}

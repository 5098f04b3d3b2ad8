// The fields for whatever is selected, or else the settings that every gutter shares.
import icons { Icon }
import ../document
import ../editor
import ../measure { Measure }
import ../rules/faces { rename }
import ../rules/geometry { Box }
import ../rules/plan { Id, Paving, Settings }
import ../rules/roofs { place_paving }
import ./face_fields { FaceFields }
import ./fixture_fields { FixtureFields }

pub view Inspector() {
  plan = document.plan

  <section
    class="inspector"
    class.idle={editor.subject is none}
    aria-label="Details"
    tabindex="-1"
    key={editor.subject}
  >
    if editor.subject is some(id) and plan.face(id) is some(face) {
      <Heading title="Roof face"/>
      <Name id={id} name={face.name}/>
      <FaceFields face={face}/>
    } else if editor.subject is some(id) and plan.paving(id) is some(paving) {
      <Heading title="Path"/>
      <Name id={id} name={paving.name}/>
      <PavingFields paving={paving}/>
    } else if editor.subject is some(id) and plan.fixture(id) is some(fixture) {
      <Heading title={fixture.label()}/>
      <FixtureFields fixture={fixture}/>
    } else {
      <h2 class="whole-row">"Every gutter"</h2>
      <SettingsFields settings={plan.settings}/>
    }
  </section>
}

view Heading(title: Str) {
  <header class="whole-row">
    <h2>{title}</h2>
    <button class="ghost small" on.click={editor.remove_selected()}>
      <Icon name={icons.trash_2}/>"Delete"
    </button>
    <button class="ghost small icon" aria-label="Close" on.click={editor.select(none)}>
      <Icon name={icons.x}/>
    </button>
  </header>
}

view Name(id: Id, name: Text) {
  <label class="whole-row">
    "Name"
    <input
      maxlength="40"
      value={name}
      on.change={document.change(plan => rename(edit plan, id, value))}
    />
  </label>
}

view PavingFields(paving: Paving) {
  fn place(box: Box) {
    document.change(plan => place_paving(edit plan, paving.id, box))
  }

  box = paving.box()

  <Measure
    label="West to east"
    amount={box.width()}
    unit={:meters}
    low={30}
    high={10_000}
    on.change={place(Box { ..box, right: box.left + value })}
  />
  <Measure
    label="North to south"
    amount={box.height()}
    unit={:meters}
    low={30}
    high={10_000}
    on.change={place(Box { ..box, bottom: box.top + value })}
  />
}

view SettingsFields(settings: Settings) {
  <Measure
    label="Fall"
    amount={settings.fall}
    unit={:fall}
    low={1}
    high={20}
    on.change={document.change(plan => plan.settings.fall = value)}
  />
  <Measure
    label="Room on the fascia"
    amount={settings.max_drop}
    unit={:millimeters}
    low={5}
    high={300}
    on.change={document.change(plan => plan.settings.max_drop = value)}
  />
  <Measure
    label="Downspout capacity"
    amount={settings.downspout_capacity}
    unit={:flow}
    low={10}
    high={2000}
    on.change={document.change(plan => plan.settings.downspout_capacity = value)}
  />
  <p class="whole-row muted">
    "A gutter drops by its fall for each meter, and can only sink as far as the fascia board has room. "
    "To set a gutter’s own capacity, select its roof."
  </p>
}

// The strip under the plan, which shows the fall of the gutter that's being worked on.
import ./document
import ./drawing/elevation { Elevation }
import ./editor
import ./rules/storm { GutterFlow }
import ./wording { gutter_name }
import ./words

// With nothing selected, it's the gutter of the first problem.
fn gutter_shown() -> GutterFlow? {
  (plan, storm) = (document.plan, document.storm)
  id = editor.subject
  selected = plan.faces.find_where(face => face.id == id or face.fixtures.any(it => it.id == id))
  if selected is some(face) { return storm.gutters_on(face).first() }
  troubled = document.problems.filter_map(problem => storm.gutters_on(problem.face).first())
  troubled.first() else try storm.gutters.first()
}

pub view SideView() {
  <section class="side-view" aria-label="Side view">
    if gutter_shown() is some(flow) {
      <header>
        <h2>{gutter_name(document.plan, flow.gutter)}</h2>
        <p class="muted">
          "{words.meters(flow.gutter.length)} of gutter, seen from outside. The fall is exaggerated."
        </p>
      </header>
      <Elevation
        plan={document.plan}
        storm={document.storm}
        flow={flow}
        width={max(editor.frame.width, 320.0)}
      />
    } else {
      <p class="muted nothing">"Select a roof that has a gutter, and its fall is shown here."</p>
    }
  </section>
}

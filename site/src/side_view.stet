// The strip under the plan, which shows the fall of the gutter that's being worked on.
import ./document
import ./drawing/elevation { Elevation }
import ./editor
import ./rules/storm { GutterFlow }
import ./wording { gutter_name }
import ./words

// Gutters that would be narrower than this many pixels scroll instead.
const min_width = 240.0

// A face has a gutter for each piece of its eave. With nothing selected, it's the gutter of the
// first problem.
fn gutters_shown() -> List<GutterFlow> {
  (plan, storm) = (document.plan, document.storm)
  if editor.subject is some(id) {
    if storm.house.piece_with(id) is some(piece) {
      return storm.gutters.filter(flow => flow.gutter.is_at(piece.face, piece.from))
    }

    selected = plan.faces.find_where(face => face.id == id or face.fixtures.any(it => it.id == id))
    if selected is some(face) { return storm.gutters_on(face) }
  }

  troubled = document.problems.filter_map(problem => storm.gutter_at(problem.face, problem.at))
  [troubled.first() else (storm.gutters.first() else return [])]
}

pub view SideView() {
  flows = gutters_shown()

  <section class="side-view" class.several={flows.size > 1} aria-label="Side view">
    for i, flow in flows key i {
      <div class="gutter">
        <header>
          <h2>{gutter_name(document.storm.house, flow.gutter)}</h2>
          <p class="muted">
            "{words.meters(flow.gutter.length)} of gutter, seen from outside. The fall is exaggerated."
          </p>
        </header>
        <Elevation
          storm={document.storm}
          flow={flow}
          width={max(max(editor.frame.width, 320.0) / F64(flows.size), min_width)}
        />
      </div>
    }
    if flows.is_empty() {
      <p class="muted nothing">"Select a roof that has a gutter, and its fall is shown here."</p>
    }
  </section>
}

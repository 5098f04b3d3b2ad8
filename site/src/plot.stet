// The drawing board: the picture, its handles, and the buttons that zoom it.
import browser
import icons { Icon }
import ./clicks { focus_when_pressed }
import ./commands
import ./document
import ./drawing/flags { Flags, Ghosts }
import ./drawing/handles { Bodies, Dimensions, Fixtures, Grips }
import ./drawing/picture { Picture }
import ./editor
import ./offers/offering
import ./rules/geometry { max_coordinate }
import ./rules/plan { Plan }

fn follow_size(element: HTMLElement) {
  ResizeObserver(_ => {
    box = element.get_bounding_client_rect()
    if box.width > 0.0 { editor.resize(box.width, box.height) }
  }).observe(element)
}

fn hint(plan: Plan) -> Text {
  if editor.tool != :select { return editor.tool.hint }
  if plan.faces.is_empty() {
    return "Choose Lean-to, Gable roof or Hip roof, and drag to draw it."
  }

  id = editor.selected else return editor.tool.hint
  if plan.face(id) is not none or plan.paving(id) is not none {
    "Drag it to move it, or pull a square to change its size."
  } else if document.storm.spout(id) is some(flow) and not flow.spout.downspout.is_drained {
    "Drag it along the eaves, or pull the square to pipe its water away."
  } else {
    editor.tool.hint
  }
}

pub view Plot() {
  (plan, storm, pixel) = (document.plan, document.storm, editor.pixel)
  offers = offering.offers else []

  <div class="board" on.mount={follow_size(element)}>
    <svg
      id="plot"
      class="plot"
      class.dragging={editor.is_dragging}
      class.adding={editor.tool != :select}
      viewBox={editor.camera.view_box()}
      role="group"
      aria-label="Roof plan"
      tabindex="0"
      on.mount={focus_when_pressed(element)}
      on.pointerdown={editor.press(event)}
      on.pointermove={editor.move(event)}
      on.pointerup={editor.lift(event)}
      on.pointercancel={editor.cancel(event)}
      on.keydown={commands.hear_arrow(event)}
      on.pointerleave={editor.leave()}
      on.keydown.enter={editor.use_tool()}
      on.wheel={editor.turn_wheel(event)}
    >
      <rect
        class="meters"
        x={-max_coordinate}
        y={-max_coordinate}
        width={2 * max_coordinate}
        height={2 * max_coordinate}
      />
      <Picture storm={storm} pixel={pixel}/>
      <Bodies house={storm.house} selected={editor.subject}/>
      <Flags plan={plan} problems={document.problems} pixel={pixel}/>
      <Fixtures storm={storm} selected={editor.subject} pixel={pixel}/>
      if editor.subject is some(id) {
        <Grips storm={storm} selected={id} pixel={pixel}/>
      }
      <Ghosts offers={offers} letters={offering.letters} pixel={pixel}/>
      if editor.landing_spot is some(spot) {
        <circle class="landing-spot" cx={spot.x} cy={spot.y} r={11.0 * pixel}/>
      }
      if editor.is_dragging and editor.subject is some(id) {
        <Dimensions house={storm.house} id={id} pixel={pixel}/>
      }
    </svg>
    // A pipe's letter is beyond the path, which is often just where the hint would cover it.
    if editor.tool != :select or not offers.any(offer => offer.is_pipe()) {
      <p class="hint">{hint(plan)}</p>
    }
    <div class="zoom">
      <button class="icon" aria-label="Zoom in" data-tip="Zoom in" on.click={editor.zoom(1.4)}>
        <Icon name={icons.plus}/>
      </button>
      <button
        class="icon"
        aria-label="Zoom out"
        data-tip="Zoom out"
        on.click={editor.zoom(1.0 / 1.4)}
      >
        <Icon name={icons.minus}/>
      </button>
      <button
        class="icon"
        aria-label="Show everything"
        data-tip="Show everything"
        on.click={editor.fit()}
      >
        <Icon name={icons.scan}/>
      </button>
    </div>
  </div>
}

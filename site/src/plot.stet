// The drawing board: the picture, its handles, and the buttons that zoom it.
import browser
import icons { Icon }
import ./commands
import ./document
import ./drawing/handles { Bodies, Fixtures, Grips }
import ./drawing/picture { Picture }
import ./editor
import ./rules/geometry { max_coordinate }

fn follow_size(element: HTMLElement) {
  ResizeObserver(_ => {
    box = element.get_bounding_client_rect()
    if box.width > 0.0 { editor.resize(box.width, box.height) }
  }).observe(element)
}

pub view Plot() {
  (plan, storm, pixel) = (document.plan, document.storm, editor.pixel)

  <div class="board" on.mount={follow_size(element)}>
    <svg
      id="plot"
      class="plot"
      class.dragging={editor.is_dragging}
      viewBox={editor.camera.view_box()}
      role="group"
      aria-label="Roof plan"
      tabindex="0"
      on.pointerdown={editor.press(event)}
      on.pointermove={editor.move(event)}
      on.pointerup={editor.lift(event)}
      on.pointercancel={editor.cancel(event)}
      on.keydown={commands.hear_arrow(event)}
      on.wheel={editor.turn_wheel(event)}
    >
      <rect
        class="meters"
        x={-max_coordinate}
        y={-max_coordinate}
        width={2 * max_coordinate}
        height={2 * max_coordinate}
      />
      <Picture plan={plan} storm={storm} pixel={pixel}/>
      <Bodies plan={plan} selected={editor.subject}/>
      <Fixtures plan={plan} storm={storm} selected={editor.subject} pixel={pixel}/>
      if editor.subject is some(id) {
        <Grips plan={plan} storm={storm} selected={id} pixel={pixel}/>
      }
    </svg>
    <div class="zoom">
      <button class="icon" aria-label="Zoom in" data-tip="Zoom in" on.click={editor.zoom(1.4)}>
        <Icon name={icons.plus}/>
      </button>
      <button
        class="icon"
        aria-label="Zoom out"
        data-tip="Zoom out"
        on.click={editor.zoom(1.0 / 1.4)}
      >
        <Icon name={icons.minus}/>
      </button>
      <button
        class="icon"
        aria-label="Show everything"
        data-tip="Show everything"
        on.click={editor.fit()}
      >
        <Icon name={icons.scan}/>
      </button>
    </div>
  </div>
}

// A field reports its entry as it loses the focus. These choose when that is, so that neither the
// entry nor the press that takes it is lost.
import browser

// This is for things that are dragged. A finger doesn't move the focus until it's lifted, if at
// all. By then the field that was being typed in may be gone, and would never report its change.
pub fn focus_when_pressed(element: Element) { element.on_pointerdown(_ => focus(element)) }

var pressed: Element? = none

// This is for things that are clicked. An entry can move everything in the panel, so the focus
// waits for the release, by when the click's target is settled. A finger's tap sends the same
// events.
pub fn focus_on_release(panel: Element) {
  panel.on_mousedown(event => {
    @pressed = control_under(event)
    if @pressed is not none { event.prevent_default() }
  })

  panel.on_mouseup(event => {
    control = @pressed.take() else return
    if control.is_same_node(control_under(event)) { focus(control) }
  })
}

// A field, a slider or a list of choices acts on the press, and so is left to the browser.
fn control_under(event: MouseEvent) -> Element? {
  target = try event.target?.as<Element>()
  if target.matches("input:not([type=checkbox]), select, option") { return none }
  target.closest("button, label")
}

fn focus(element: Element) { element.focus(focus_visible: false, prevent_scroll: true) }

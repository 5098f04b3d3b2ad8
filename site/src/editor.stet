// What's selected, where the plan is looked at from, and the gesture that's under way.
import extra/gestures { Motion }
import ./camera { Camera, Frame }
import ./document
import ./rules/drags { Drag, Stroke, dragged }
import ./rules/fixtures { slide }
import ./rules/geometry { Point, grid }
import ./rules/plan { Id }
import ./rules/roofs { remove, shift }

// A press on something that can be dragged. `subject` is set once there's a preview to keep.
data Hold { drag: Drag, from: Point, subject: Id? = none }

pub var selected: Id? = none
pub var camera = Camera.fitting(document.saved)
var frame = Frame { width: 900.0, height: 500.0 }

var pointers = gestures.Pointers.new()

// What the pointer came down on. A shape says so before its event bubbles up to the drawing.
var aim: Drag? = none
var hold: Hold? = none

// What a press that goes nowhere will select.
var tapped: Id? = none

pub live pixel = @camera.pixel(@frame)
pub live is_dragging = @hold?.subject is not none

// A high point that's being made by a drag is shown as selected too.
pub live subject = if @hold?.subject is some(id) { some(id) } else { @selected }

pub fn select(id: Id?) { @selected = id }
pub fn resize(width: F64, height: F64) { @frame = Frame { width, height } }
pub fn fit() { @camera = Camera.fitting(document.plan) }

pub fn zoom(scale: F64) {
  @camera.follow(Motion { x: @frame.width / 2.0, y: @frame.height / 2.0, scale }, @frame)
}

pub fn turn_wheel(event: PointerEvent) {
  event.prevent_default()
  if @hold is none {
    @camera.follow(gestures.wheel(event, always_zooms: true), @frame)
  }
}

pub fn aim_at(drag: Drag) { @aim = drag }

fn point_under(event: PointerEvent) -> Point {
  @camera.point_under(event.x, event.y, Frame { width: event.width, height: event.height })
}

pub fn press(event: PointerEvent) {
  target = @aim.take()
  if event.button != 0 { return }
  @pointers.press(event)
  abandon()

  // A second finger turns any drag into a pinch.
  if @pointers.count() > 1 { return }
  @tapped = none
  match target {
    // A roof only moves once it's selected, so that a near miss of a downspout doesn't shift it.
    some(:body(id)) if @selected != id => @tapped = id
    some(drag) => @hold = Hold { drag, from: point_under(event) }
    none => {}
  }
}

pub fn move(event: PointerEvent) {
  motion = @pointers.move(event) else return
  held = @hold else return @camera.follow(motion, @frame)
  stroke = Stroke { from: held.from, to: point_under(event), pixel: @pixel }
  outcome = dragged(document.saved, held.drag, stroke) else return
  @hold = Hold { ..held, subject: outcome.subject }
  document.preview(outcome.plan)
}

pub fn lift(event: PointerEvent) {
  is_tap = @pointers.lift(event)
  match @hold.take() {
    some(held) if is_tap => activate(held.drag)
    some(held) => {
      @selected = held.subject else return
      document.commit(document.plan)
    }
    none => if is_tap { @selected = @tapped }
  }
}

pub fn cancel(event: PointerEvent) {
  @pointers.cancel(event)
  abandon()
}

// Puts back whatever is being dragged.
pub fn abandon() {
  @hold = none
  document.drop_preview()
}

pub fn escape() {
  if @hold is none { @selected = none } else { @pointers = gestures.Pointers.new() }
  abandon()
}

// A click, or Enter, on something that could have been dragged.
pub fn activate(drag: Drag) {
  match drag {
    :fixture(id) | :body(id) => @selected = id
    :midway(_) => {
      still = Point { x: 0, y: 0 }
      outcome =
        dragged(document.saved, drag, Stroke { from: still, to: still, pixel: @pixel }) else return
      document.commit(outcome.plan)
      @selected = outcome.subject
    }
    else => {}
  }
}

// Moves the selection for an arrow key. A fixture only goes along its eave.
pub fn nudge(direction: Point, is_large: Bool) {
  id = @selected else return
  distance = if is_large { 5 * grid } else { grid }
  abandon()
  if document.saved.face_with(id) is some(face) {
    along = direction.past(Point { x: 0, y: 0 }, face.shape.side.along)
    if along != 0 {
      document.change(plan => slide(edit plan, id, along * distance))
    }
  } else {
    offset = Point { x: direction.x * distance, y: direction.y * distance }
    document.change(plan => shift(edit plan, id, offset))
  }
}

pub fn remove_selected() {
  id = @selected.take() else return
  abandon()
  document.change(plan => remove(edit plan, id))
}

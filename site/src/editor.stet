// The tool and the selection, where the plan is looked at from, and the gesture that's under way.
import extra/gestures { Motion }
import widgets/toasts
import ./camera { Camera, Frame }
import ./document
import ./rules/drags { Drag, Outcome, Stroke, added, clicked, dragged, seat_for }
import ./rules/fixtures { slide, usual_seat }
import ./rules/geometry { Point, grid }
import ./rules/plan { Id }
import ./rules/roofs { remove, shift }
import ./tools { Tool }

// A press on something that can be dragged. `subject` is set once there's a preview to keep.
data Hold { drag: Drag, from: Point, subject: Id? = none }

pub var tool = Tool.select
pub var selected: Id? = none
pub var camera = Camera.fitting(document.saved)
pub var frame = Frame { width: 900.0, height: 500.0 }

var pointers = gestures.Pointers.new()

// What the pointer came down on. A shape says so before its event bubbles up to the drawing.
var aim: Drag? = none
var hold: Hold? = none

// What a press that goes nowhere will select.
var tapped: Id? = none

var hover: Point? = none

pub live pixel = @camera.pixel(@frame)
pub live is_dragging = @hold?.subject is not none

// A high point that's being made by a drag is shown as selected too.
pub live subject = if @hold?.subject is some(id) { some(id) } else { @selected }

// Where a click would put a new fixture.
pub live landing_spot = spot_under(@hover)

fn spot_under(pointer: Point?) -> Point? {
  (some(:new_part(part)), some(point)) = (@tool.drag(document.saved), pointer) else return none
  seat = try seat_for(document.saved, part, Stroke { from: point, to: point, pixel: @pixel })
  document.saved.face(seat.face)?.shape.frontage(seat.wall).point(seat.at)
}

pub fn choose(tool: Tool) {
  abandon()
  @tool = tool
}

pub fn leave() { @hover = none }
pub fn select(id: Id?) { @selected = id }
pub fn resize(width: F64, height: F64) { @frame = Frame { width, height } }
pub fn fit() { @camera = Camera.fitting(document.plan) }

pub fn zoom(scale: F64) {
  @camera.follow(Motion { x: @frame.width / 2.0, y: @frame.height / 2.0, scale }, @frame)
}

pub fn turn_wheel(event: PointerEvent) {
  event.prevent_default()
  if @hold is none {
    @camera.follow(gestures.wheel(event, always_zooms: true), @frame)
  }
}

pub fn aim_at(drag: Drag) { @aim = drag }

fn point_under(event: PointerEvent) -> Point {
  @camera.point_under(event.x, event.y, Frame { width: event.width, height: event.height })
}

pub fn press(event: PointerEvent) {
  aimed = @aim.take()
  if event.button != 0 { return }
  @pointers.press(event)
  abandon()

  // A second finger turns any drag into a pinch.
  if @pointers.count() > 1 { return }
  @tapped = none
  target = if @tool == :select { aimed } else { @tool.drag(document.saved) }
  match target {
    // A roof only moves once it's selected, so that a near miss of a downspout doesn't shift it.
    some(:body(id)) if @selected != id => @tapped = id
    some(drag) => @hold = Hold { drag, from: point_under(event) }
    none => {}
  }
}

pub fn move(event: PointerEvent) {
  @hover = if @tool != :select and @hold is none { point_under(event) } else { none }
  motion = @pointers.move(event) else return
  held = @hold else return @camera.follow(motion, @frame)
  stroke = Stroke { from: held.from, to: point_under(event), pixel: @pixel }
  outcome = dragged(document.saved, held.drag, stroke) else return
  @hold = Hold { ..held, subject: outcome.subject }
  document.preview(outcome.plan)
}

pub fn lift(event: PointerEvent) {
  is_tap = @pointers.lift(event)
  match @hold.take() {
    some(held) if is_tap => activate(held.drag, at: held.from)
    some(held) => finish(held.subject.map(id => Outcome { plan: document.plan, subject: id }))
    none => if is_tap { @selected = @tapped }
  }
}

fn finish(outcome: Outcome?) {
  if outcome is some(done) {
    document.commit(done.plan)
    @selected = done.subject
    @tool = :select
  } else if @tool != :select {
    toasts.show(@tool.refusal(document.saved))
  }
}

pub fn cancel(event: PointerEvent) {
  @pointers.cancel(event)
  abandon()
}

// Puts back whatever is being dragged.
pub fn abandon() {
  @hold = none
  document.drop_preview()
}

// Each press of Escape backs out of one thing: a drag, a tool, and then the selection.
pub fn escape() {
  if @hold is not none {
    @pointers = gestures.Pointers.new()
  } else if @tool != :select {
    @tool = :select
  } else {
    @selected = none
  }

  abandon()
}

// A click, or Enter, where there could have been a drag.
pub fn activate(drag: Drag, at: Point = Point { x: 0, y: 0 }) {
  match drag {
    :fixture(id) | :body(id) => @selected = id
    :mouth(_) | :edge(..) | :corner(..) => {}
    else => finish(clicked(document.saved, drag, at, @pixel))
  }
}

// The keyboard has no pointer, so a tool works on the middle of the view, or on the eave of the
// face that's selected.
pub fn use_tool() {
  drag = @tool.drag(document.saved) else return
  if drag is :new_part(part) and @selected is some(id) and document.saved.face(id) is not none {
    seat = usual_seat(document.saved, id, part) else return finish(none)
    return finish(added(document.saved, part, seat))
  }

  activate(drag, at: @camera.point_under(@frame.width / 2.0, @frame.height / 2.0, @frame))
}

// Moves the selection for an arrow key, or else the view. A fixture only goes along its wall.
pub fn nudge(direction: Point, is_large: Bool) {
  id = @selected else return pan(direction)
  distance = if is_large { 5 * grid } else { grid }
  abandon()
  if document.saved.face_with(id) is some(face) and document.saved.fixture(id) is some(fixture) {
    along = direction.past(Point { x: 0, y: 0 }, face.shape.frontage(fixture.wall).along)
    if along != 0 {
      document.change(plan => slide(edit plan, id, along * distance))
    }
  } else {
    offset = Point { x: direction.x * distance, y: direction.y * distance }
    document.change(plan => shift(edit plan, id, offset))
  }
}

// gestures.key would ignore an arrow while the focus is on something in the plan.
fn pan(direction: Point) {
  (dx, dy) = (F64(-direction.x) * @frame.width / 10.0, F64(-direction.y) * @frame.height / 10.0)
  @camera.follow(Motion { x: 0.0, y: 0.0, dx, dy }, @frame)
}

pub fn remove_selected() {
  id = @selected.take() else return
  abandon()
  document.change(plan => remove(edit plan, id))
}

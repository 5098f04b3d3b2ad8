// The plan that's open, which is saved in the browser, and its history.
import storage
import extra/undo
import ./rules/examples { Example }
import ./rules/plan { Plan, read_plan }
import ./rules/problems { problems_of }
import ./rules/storm { storm_over }

live store = storage.slot(
  "gutter-plan",
  Example.wet_corner.plan(),
  from_text: read_plan,
  on.outside_change: forget_history(),
)

var history = undo.History<Plan>.new(max_steps: 200)

// What's shown in the middle of a drag. It isn't saved, and Undo doesn't know of it.
var draft: Plan? = none

pub live saved = @store.value
pub live plan = @draft else @saved
pub live storm = storm_over(@plan)
pub live problems = problems_of(@storm)
pub live is_unreadable = @store.is_unreadable
pub live can_undo = @history.can_undo()
pub live can_redo = @history.can_redo()

pub fn preview(take shown: Plan) { @draft = shown }
pub fn drop_preview() { @draft = none }

// Saves a new version as one step for Undo.
pub fn commit(take next: Plan) {
  @draft = none
  if next == @saved { return }
  @history.record(@saved)
  @store.set(next)
}

pub fn change(make_change: fn(edit Plan)) {
  var next = @saved
  make_change(edit next)
  commit(next)
}

pub fn undo_step() {
  var earlier = copy @saved
  if @history.undo(edit earlier) { @store.set(earlier) }
}

pub fn redo_step() {
  var later = copy @saved
  if @history.redo(edit later) { @store.set(later) }
}

// Another tab has changed the plan, and Undo here would erase its work.
fn forget_history() {
  @history.clear()
  @draft = none
}

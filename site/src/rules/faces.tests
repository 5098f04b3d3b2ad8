import json
import ./geometry { Point }
import ./gutters { Gutter }
import ./plan { read_plan }
import ./roofs { remove, shift }
import ./samples { Few, Several, WingRecipe, generated_wings }

// The first number of each picks a face. A roof that's lifted parts from the others, and joins them
// again if it's lifted once more.
type Step = enter(Several, Several) | lift(Several) | switch_gutter(Several)
type Change = step(Step) | shift(Several, Few, Few) | delete(Several)

// No two faces begin with the same capacity, and no entry repeats one that came before it.
fn numbered(take plan: Plan) -> Plan {
  for index, edit face in plan.faces { face.capacity = 30 + index * 7 % 25 * 50 }
  plan
}

fn entry(size: Several, turn: Size) -> Capacity { 10 + size * 50 + turn }

fn take_step(edit plan: Plan, step: Step, turn: Size) {
  :enter(which, _) | :lift(which) | :switch_gutter(which) = step
  face = copy plan.faces[which % plan.faces.size]
  match step {
    :enter(_, size) => set_capacity(edit plan, face.id, entry(size, turn))
    :lift(_) => set_profile(edit plan, face.id, if face.height == 520 { 530 } else { 520 }, 30)
    :switch_gutter(_) => change_face(edit plan, face.id, it => it.has_gutter = not it.has_gutter)
  }
}

fn gutters_in(plan: Plan) -> List<Gutter> { gutters_of(House(plan)) }
fn capacities(plan: Plan) -> List<Int> { gutters_in(plan).map(it => it.capacity(plan.faces)) }

test "an entry sets each gutter that its face is on, and no other" (
  recipe: WingRecipe,
  changes: List<Change>,
) {
  var plan = numbered(generated_wings(recipe))
  for turn, change in changes[..min(changes.size, 12)] {
    match change {
      :step(step) => take_step(edit plan, step, turn)
      :shift(which, x, y) => {
        id = plan.faces[which % plan.faces.size].id
        shift(edit plan, id, Point { x: (x - 2) * 30, y: (y - 2) * 30 })
      }
      :delete(which) if plan.faces.size > 1 =>
        remove(edit plan, plan.faces[which % plan.faces.size].id)
      :delete(_) => {}
    }
  }

  expect read_plan(json.encode(plan)) == plan
  for index, face in plan.faces {
    for capacity in [25, 2000] {
      var after = copy plan
      set_capacity(edit after, face.id, capacity)
      expect capacities(after) == gutters_in(plan)
        .map(it => if it.is_on(index) { capacity } else { it.capacity(plan.faces) })
    }
  }
}

// What was last entered for the 10 cm of a face's eave that begin at a place.
data Note { face: Size, at: Int, capacity: Int }

test "a capacity that's been replaced never comes back" (recipe: WingRecipe, steps: List<Step>) {
  var plan = numbered(generated_wings(recipe))
  var notes = House(plan).pieces.flat_map(piece => List.filled_by(piece.length / 10, step => {
    Note { face: piece.face, at: piece.from + step * 10, capacity: plan.faces[piece.face].capacity }
  }))

  var gone = Set<Int>()
  for turn, step in steps[..min(steps.size, 12)] {
    take_step(edit plan, step, turn)
    if step is :enter(which, size) {
      chosen = gutters_in(plan).filter(it => it.is_on(which % plan.faces.size))
      var replaced = Set<Int>()
      for edit note in notes {
        if not chosen.any(it => it.is_at(note.face, note.at)) { continue }
        replaced.add(note.capacity)
        note.capacity = entry(size, turn)
      }

      // One that's still on another gutter has only been replaced on this one.
      for capacity in replaced {
        if notes.all(it => it.capacity != capacity) and not capacities(plan).has(capacity) {
          gone.add(capacity)
        }
      }
    }

    var parted = copy plan
    for edit face in parted.faces { face.height = 100 + face.group }
    expect (capacities(plan) + capacities(parted)).all(capacity => not gone.has(capacity))
  }
}

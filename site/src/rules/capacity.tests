import json
import ./faces { change_face, set_profile }
import ./geometry { Point }
import ./plan { read_plan }
import ./roofs { RoofKind, add_roof, remove, shift }
import ./samples { Few, Several, WingRecipe, drawn, generated_wings, t_wing, with_main }

// The first number of each picks a face. A roof that's lifted parts from the others, and joins them
// again if it's lifted once more.
type Step = enter(Several, Several) | lift(Several) | switch_gutter(Several)
type Change = step(Step) | shift(Several, Few, Few) | delete(Several)

// No two faces begin with the same capacity, and no entry repeats one that came before it.
fn numbered(take plan: Plan) -> Plan {
  for index, edit face in plan.faces { face.capacity = 30 + index * 7 % 25 * 50 }
  plan
}

fn entry(size: Several, turn: Size) -> Capacity { 10 + size * 50 + turn }

fn take_step(edit plan: Plan, step: Step, turn: Size) {
  :enter(which, _) | :lift(which) | :switch_gutter(which) = step
  face = copy plan.faces[which % plan.faces.size]
  match step {
    :enter(_, size) => set_capacity(edit plan, face.id, entry(size, turn))
    :lift(_) => set_profile(edit plan, face.id, if face.height == 520 { 530 } else { 520 }, 30)
    :switch_gutter(_) => change_face(edit plan, face.id, it => it.has_gutter = not it.has_gutter)
  }
}

fn gutters_in(plan: Plan) -> List<Gutter> { gutters_of(House(plan)) }
fn capacities(plan: Plan) -> List<Int> { gutters_in(plan).map(it => it.capacity) }

test "an entry sets each gutter that its face is on, and no other" (
  recipe: WingRecipe,
  changes: List<Change>,
) {
  var plan = numbered(generated_wings(recipe))
  for turn, change in changes[..min(changes.size, 12)] {
    match change {
      :step(step) => take_step(edit plan, step, turn)
      :shift(which, x, y) => {
        id = plan.faces[which % plan.faces.size].id
        shift(edit plan, id, Point { x: (x - 2) * 30, y: (y - 2) * 30 })
      }
      :delete(which) if plan.faces.size > 1 =>
        remove(edit plan, plan.faces[which % plan.faces.size].id)
      :delete(_) => {}
    }
  }

  expect read_plan(json.encode(plan)) == plan
  for index, face in plan.faces {
    for capacity in [25, 2000] {
      var after = copy plan
      set_capacity(edit after, face.id, capacity)
      expect capacities(after)
        == gutters_in(plan).map(it => if it.is_on(index) { capacity } else { it.capacity })
    }
  }
}

// A capacity that's been given to the 10 cm of a face's eave that begin at a place.
data Note { face: Size, at: Int, capacity: Int }

fn notes_of(house: House) -> List<Note> {
  house.pieces.flat_map(piece => List.filled_by(piece.length / 10, step => {
    Note { face: piece.face, at: piece.from + step * 10, capacity: piece_capacity(house, piece) }
  }))
}

test "a capacity that's been replaced never comes back" (recipe: WingRecipe, steps: List<Step>) {
  var plan = numbered(generated_wings(recipe))
  var notes = notes_of(House(plan))
  var gone = Set<Int>()
  for turn, step in steps[..min(steps.size, 12)] {
    take_step(edit plan, step, turn)
    if step is :enter(which, size) {
      chosen = gutters_in(plan).filter(it => it.is_on(which % plan.faces.size))
      var replaced = Set<Int>()
      for edit note in notes {
        if not chosen.any(it => it.is_at(note.face, note.at)) { continue }
        replaced.add(note.capacity)
        note.capacity = entry(size, turn)
      }

      // One that's still on another gutter has only been replaced on this one.
      for capacity in replaced {
        if notes.all(it => it.capacity != capacity) and not capacities(plan).has(capacity) {
          gone.add(capacity)
        }
      }
    }

    // An eave that's whole again has one capacity all along it, which is then there to be replaced.
    if step is :lift(_) { notes.append(notes_of(House(plan))) }

    var parted = copy plan
    for edit face in parted.faces { face.height = 100 + face.group }
    expect (capacities(plan) + capacities(parted)).all(capacity => not gone.has(capacity))
  }
}

// The gutters are the west one, the north one and the east one. Face 1 is the main roof's south
// face, and 3 and 4 are the wing's east and west sides.
fn uneven_t() -> Plan {
  var plan = with_main([t_wing])
  set_capacity(edit plan, 1, 40)
  set_capacity(edit plan, 4, 160)
  expect capacities(plan) == [160, 90, 40]
  plan
}

test "the gutters on each side of a wing have their own capacities, and the main face sets both" {
  var plan = with_main([t_wing])
  for capacity in [160, 40] {
    set_capacity(edit plan, 4, capacity)
    expect capacities(plan) == [capacity, 90, 90]
  }

  set_capacity(edit plan, 1, 200)
  expect capacities(plan) == [200, 90, 200]
}

test "a piece with a gutter to itself keeps its capacity, beside a side that has none" {
  var plan = with_main([t_wing])
  change_face(edit plan, 3, it => it.has_gutter = false)
  for capacity in [160, 40] {
    set_capacity(edit plan, 4, capacity)
    expect capacities(plan) == [capacity, 90, 90]
  }
}

test "once the roofs part, the main face has its own capacity, unless every piece's was replaced" {
  (west, east, whole) = each((280, 90, 90), (40, 90, 90), (160, 160, 160), (280, 160, 160))
  var plan = with_main([t_wing])
  set_capacity(edit plan, 4, west)
  set_capacity(edit plan, 3, east)
  set_profile(edit plan, 4, 260, 35)
  expect capacities(plan) == [whole, 90, east, west]
  set_profile(edit plan, 4, 520, 35)
  expect capacities(plan) == [west, 90, east]
}

test "an entry that's made while the roofs are apart still holds when they join again" {
  (face, joined): (Id, List<Int>) =
    each((4, [280, 90, 40]), (1, [160, 90, 40]), (2, [160, 280, 40]))
  var plan = uneven_t()
  set_profile(edit plan, 4, 260, 35)
  set_capacity(edit plan, face, 280)
  set_profile(edit plan, 4, 520, 35)
  expect capacities(plan) == joined
}

test "an eave that a wing has taken all of is set with the gutter that it's part of once they part" {
  // The first face slopes south, and is the one that's taken. A gable's north eave doesn't meet it.
  (kind, south): (RoofKind, Int) = each((:hip, 160), (:gable, 90))
  var plan = drawn([(kind, (0, 0), (600, 600)), (:gable, (0, 600), (600, 1300))])
  expect House(plan).pieces_of(0).is_empty()
  north = plan.faces.first_where(it => it.shape.side == :north)?.id else panic("there's one")
  set_capacity(edit plan, north, 160)
  set_profile(edit plan, north, 260, 35)
  expect capacities(plan)[0] == south
}

test "each gutter keeps its capacity as its wing is moved along the eave" {
  var plan = uneven_t()
  shift(edit plan, 4, Point { x: each(-300, 300), y: 0 })
  expect capacities(plan) == [160, 90, 40]
}

test "a second wing doesn't bring an old capacity back to the piece that it cuts" {
  var plan = uneven_t()
  _ = add_roof(edit plan, :gable, Point { x: 100, y: 600 }, Point { x: 250, y: 900 })
  expect capacities(plan).sorted() == [40, 90, 90, 90]
}

test "a wing that's drawn in the place of a deleted one doesn't get its capacities" {
  var plan = uneven_t()
  for side in [3, 4] { remove(edit plan, side) }
  _ = add_roof(edit plan, :gable, Point { x: 350, y: 600 }, Point { x: 850, y: 1250 })
  expect capacities(plan) == [40, 90, 40]
}

test "a plan from before pieces had capacities opens with the smallest of each gutter's faces" {
  var plan = with_main([t_wing])
  for index, capacity in [160, 90, 40, 280] { plan.faces[index].capacity = capacity }
  saved = json.encode(plan).replace(`"piece_capacities":[],`, "")
  expect not saved.contains("piece")
  expect read_plan(saved).map(capacities) == some([160, 90, 40])
}

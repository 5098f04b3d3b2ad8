import ../rules/examples { Example }
import ../rules/fixtures { has_room, new_downspout }
import ../rules/model { Roofs }
import ../rules/plan { Downspout, Face, Paving, Settings }
import ../rules/problems { Problem }
import ../rules/roofs { remove }
import ../rules/samples {
  FaceRecipe, Few, RoofRecipe, Several, WingRecipe, downspout, drained, drawn, fitted,
  generated_house, generated_plan, generated_wings, lean_to, plan_of, unjoined_l, unjoined_t,
  window, with_main,
}
import ../rules/storm { storm_over }
import ./gathering { gather_moves, offers_for }

test "taking the best offer each time mends an example, even with no pipe" (example: Example) {
  takes_pipes = each(true, false)
  var plan = example.plan()
  for _ in 0..5 {
    best = offers_for(plan).first_where(it => takes_pipes or not it.is_pipe()) else break
    plan = best.placement.house.plan
  }

  expect problems_of(storm_over(plan)).is_empty()
}

test "the one gap in a wall of glass is found" {
  wall = fitted(lean_to(1, 0, 0, 2000, 100, 250), [window(2, 460, 920), window(3, 1480, 1040)])
  expect offers_for(plan_of([wall])).map(offer => offer.placement.seat.at) == [940]
}

// A downspout that soaks a path, on an eave with paving all along it apart from one gap.
fn paved_but_for(gap: Int, width: Int, length: Int) -> Plan {
  pavings = [
    Paving { id: 8, name: "Left", left: -100, top: 0, right: gap, bottom: 100 },
    Paving { id: 9, name: "Right", left: gap + width, top: 0, right: length + 200, bottom: 100 },
  ]

  plan = plan_of([fitted(lean_to(1, 0, 0, length, 100, 250), [downspout(2, 10)])])
  Plan { ..plan, pavings, settings: Settings { ..plan.settings, max_drop: 300 } }
}

test "the one dry place between two paths is found" {
  moves = gather_moves(storm_over(paved_but_for(600, 120, 1600)))
  expect moves.size == 1 and moves[0].left.is_empty()
}

// The same with two porches in place of the paving. Their gutters only hold their own rain.
fn roofed_but_for(gap: Int, width: Int, length: Int) -> Plan {
  var plan = paved_but_for(gap, width, length)
  plan.pavings = []
  for (id, from, to) in [(10, 0, gap), (20, gap + width, length)] {
    porch = fitted(lean_to(id, from, 50, to - from, 50, 200), [downspout(id + 1, 10)])
    plan.faces.push(Face { ..porch, capacity: max(10, (to - from) / 200 + 1) })
  }

  plan
}

test "a narrow place that mends everything is found, wherever it is" (
  at: Several,
  extra: Few,
  size: Few,
  is_paved: Bool,
) {
  (gap, length) = (600 + at * 10, 1600 + size * 200)
  plan = if is_paved {
    paved_but_for(gap, 110 + extra * 10, length)
  } else {
    roofed_but_for(gap, 10 + extra * 10, length)
  }

  [search] = searches(storm_over(plan)).filter(it => it.id == 2) else panic("no search")
  expect best_move(plan, search)?.left.size == 0
}

test "nothing is offered if every place is in front of a window" {
  wall = fitted(lean_to(1, 0, 0, 600, 100, 250), [window(2, 300, 600)])
  expect offers_for(plan_of([wall])).is_empty()
}

test "an unjoined L is mended without a place indoors ever being offered" {
  var plan = unjoined_l
  for _ in 0..4 {
    offers = offers_for(plan)
    for offer in offers {
      expect not (offer.placement.face().name == "Roof 2, west" and offer.placement.seat.at < 300)
      expect not (offer.placement.face().name == "Roof 1, south" and offer.placement.seat.at >= 700)
    }

    plan = offers[0].placement.house.plan
  }

  expect problems_of(storm_over(plan)).map(it => it.trouble) == [:unjoined(2, 0), :unjoined(3, 0)]
}

test "an unjoined T's main gutter gets its downspout beside the other roof" {
  offers = offers_for(unjoined_t).filter(offer => offer.placement.face().name == "Roof 1, south")
  expect offers.size == 1 and offers[0].placement.seat.at is not 350..=840
}

test "the one place where an eave is open to the sky is found" {
  covers = [lean_to(2, 0, 100, 940, 300, 500), lean_to(3, 950, 100, 1050, 300, 500)]
  faces = [lean_to(1, 0, 0, 2000, 100, 250)] + covers.map(it => Face { ..it, has_gutter: false })
  expect offers_for(plan_of(faces)).map(offer => offer.placement.seat.at) == [940]
}

test "nothing is offered for a gutter that's wholly under another roof" {
  var plan = drawn([(:gable, (0, 0), (1200, 600)), (:lean_to, (200, 100), (600, 300))])
  for _ in 0..2 {
    offers = offers_for(plan)
    expect offers.all(offer => offer.placement.face().name != "Roof 2")
    plan = offers[0].placement.house.plan
  }

  expect offers_for(plan).is_empty()
  expect problems_of(storm_over(plan)) is [Problem { trouble: :no_outlet(_), face: 2, .. }]
}

test "a stretch through a roof is mended by a downspout that puts the high point under it" (
  from: Several,
  width: Several,
) {
  cover = Face { ..lean_to(3, 50 + from * 20, 100, 50 + width * 10, 200, 400), has_gutter: false }
  plan = plan_of([fitted(lean_to(1, 0, 0, 1200, 100, 250), [downspout(2, 10)]), cover])
  expect problems_of(storm_over(plan)) is [Problem { trouble: :runs_through(..), .. }]
  [offer] = offers_for(plan) else panic("moving the one downspout can't help")
  expect offer.is_new and offer.left.is_empty()
}

test "a downspout isn't put at a roof's far wall, where it would only hide the stretch through it" {
  cover = Face { ..lean_to(3, 400, 100, 200, 200, 400), has_gutter: false }
  [first] = offers_for(plan_of([lean_to(1, 0, 0, 1200, 100, 250), cover])) else panic("there's one")
  expect first.left is [Problem { trouble: :runs_through(..), .. }]
  [second] = offers_for(first.placement.house.plan) else panic("there's one")
  expect second.is_new and second.left.is_empty()
}

test "a new downspout gets the lowest number that's free" {
  drained = fitted(lean_to(5, 0, 0, 500, 200, 250), [downspout(1, 100), downspout(3, 400)])
  offers = offers_for(plan_of([drained, lean_to(6, 0, 900, 500, 200, 250)]))
  expect offers.map(offer => offer.placement.number) == [2]
}

test "an overflow can be mended by moving the downspout above it" {
  upper = fitted(lean_to(1, 0, 0, 1000, 400, 500), [downspout(3, 100)])
  lower = fitted(lean_to(2, 0, 200, 300, 200, 250), [downspout(4, 280)])
  best = offers_for(plan_of([upper, Face { ..lower, capacity: 20 }]))[0]
  expect best.placement.id == 3 and best.placement.seat.at >= 300 and best.left.is_empty()
}

test "outdoors, a downspout that's in a drain is only moved out of a window's way" {
  var face = fitted(lean_to(1, 0, 0, 1000, 400, 250), [downspout(2, 100)])
  face.fixtures[0].part = :downspout(Downspout { number: 1, is_drained: true })
  expect offers_for(plan_of([Face { ..face, capacity: 30 }])).map(it => it.is_new) == [true]
  face.fixtures.push(window(3, 100, 100))
  expect offers_for(plan_of([face])).map(it => it.is_new) == [false]
}

test "a downspout indoors is moved out whenever its gutter has a place" (
  recipes: List<FaceRecipe>,
) {
  plan = generated_plan(recipes[..min(recipes.size, 3)])
  storm = storm_over(plan)
  for problem in problems_of(storm).filter(it => it.is_indoors()) {
    [search] = searches(storm).filter(it => it.id == problem.spout()) else panic("no search")
    part = new_downspout(plan)
    seats =
      clear_seats(storm.house, search.gutter).filter(it => has_room(plan, it, part, search.id))
    if best_move(plan, search) is some(offer) {
      expect not offer.left.any(it => it.is_indoors() and it.spout() == search.id)
    } else {
      expect seats.is_empty()
    }
  }
}

test "an offer places its downspout where it says, and changes nothing else" (
  recipes: List<FaceRecipe>,
) {
  plan = generated_plan(recipes[..min(recipes.size, 3)])
  for offer in offers_for(plan) {
    id = offer.placement.id
    var before = copy plan, after = copy offer.placement.house.plan
    expect after.face_with(id)?.id == offer.placement.seat.face
      and after.fixture(id)?.at == offer.placement.seat.at

    // It takes the place of a downspout with the same number, or of nothing.
    expect match before.fixture(id)?.part {
      some(:downspout(moved)) => not offer.is_new and moved.number == offer.placement.number
      some(_) => false
      none => offer.is_new
    }

    label = after.fixture(id)?.label()
    expect after.fixtures().count(fixture => fixture.label() == label) == 1

    expect not offer.left.any(it => it.trouble is :blocks(spout, _) and spout.id == id)
    remove(edit before, id)
    remove(edit after, id)
    expect before == after
  }
}

test "an offer predicts just the problems that taking it leaves" (recipes: List<RoofRecipe>) {
  plan = generated_house(recipes[..min(recipes.size, 2)])
  for offer in offers_for(plan) {
    taken = offer.placement.house.plan
    expect offer.left == problems_of(storm_over(taken))
  }
}

test "on joined roofs, each offer is on an eave that's left, and predicts what it leaves" (
  recipe: WingRecipe,
) {
  set_time_limit(120s)
  plan = generated_wings(WingRecipe { ..recipe, more: recipe.more[..min(recipe.more.size, 1)] })
  storm = storm_over(plan)
  (roofs, wanted) = (Roofs(storm.house), searches(storm))
  for search in wanted[..min(wanted.size, 2)] {
    offer = best_move(plan, search) else continue
    (face, at) = (offer.placement.piece().face, offer.placement.seat.at)
    expect roofs.has_eave(face, at - 5) and roofs.has_eave(face, at + 5)
    expect not offer.left.any(it => it.is_urgent() and it.spout() == search.id)
    expect offer.left == problems_of(storm_over(offer.placement.house.plan))
  }
}

test "a downspout is moved first from any part that's gone, even a hip end or a drain" {
  (face, at) = each((0, 600), (0, 350), (3, 800), (4, 250), (5, 100))
  var plan = with_main([(:hip, (350, 300), (850, 1250))])
  plan.faces[face].fixtures = [drained(9, at)]
  first = searches(storm_over(plan))[0]
  offer = best_move(plan, first) else panic("there's a place")
  expect first.id == 9 and not offer.left.any(it => it.is_urgent())
}

test "a downspout above is moved if it overloads the wing's gutter by way of a valley" {
  var plan = with_main([(:gable, (700, 600), (1200, 950))])
  plan.faces[0].fixtures = [downspout(11, 690)]
  plan.faces[1].fixtures = [downspout(12, 600)]
  plan.faces[2].fixtures = [downspout(13, 10)]
  plan.faces[2].capacity = 35
  plan.faces.push(fitted(lean_to(9, 900, 350, 400, 300, 700), [downspout(14, 250)]))
  expect offers_for(plan).any(it => it.placement.id == 14 and it.left.is_empty())
}

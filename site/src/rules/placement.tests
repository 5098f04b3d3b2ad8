import ./brackets { Bracket, brackets_on }
import ./examples { Example }
import ./fixtures { has_room, new_downspout }
import ./model { Roofs }
import ./plan { Paving, Settings }
import ./roofs { remove }
import ./samples {
  FaceRecipe, Few, RoofRecipe, Several, WingRecipe, along_the_wall, door, downspout, drawn, fitted,
  fitted_main, generated_house, generated_plan, generated_wings, high_point, lean_to, paved,
  plan_of, unjoined_l, unjoined_t, window, with_main,
}
import ./storm { storm_over }

fn moves_for(plan: Plan) -> List<Offer> {
  found = searches(storm_over(plan)).filter_map(search => best_move(plan, search))
  found.sorted_by(offer => offer.cost)
}

test "taking the best offer each time mends an example" (example: Example) {
  var plan = example.plan()
  for _ in 0..5 {
    plan = moves_for(plan).first()?.placement.house.plan else break
  }

  expect problems_of(storm_over(plan)).is_empty()
}

test "the one gap in a wall of glass is found" {
  wall = fitted(lean_to(1, 0, 0, 2000, 100, 250), [window(2, 460, 920), window(3, 1480, 1040)])
  expect moves_for(plan_of([wall])).map(offer => offer.placement.seat.at) == [940]
}

// A downspout that soaks a path, on an eave with paving all along it apart from one gap.
fn paved_but_for(gap: Int, width: Int, length: Int) -> Plan {
  pavings = [
    Paving { id: 8, name: "Left", left: -100, top: 0, right: gap, bottom: 100 },
    Paving { id: 9, name: "Right", left: gap + width, top: 0, right: length + 200, bottom: 100 },
  ]

  plan = plan_of([fitted(lean_to(1, 0, 0, length, 100, 250), [downspout(2, 10)])])
  Plan { ..plan, pavings, settings: Settings { ..plan.settings, max_drop: 300 } }
}

test "the one dry place between two paths is found" {
  offers = moves_for(paved_but_for(600, 120, 1600))
  expect offers.size == 1 and offers[0].left.is_empty()
}

// The same with two porches in place of the paving. Their gutters only hold their own rain.
fn roofed_but_for(gap: Int, width: Int, length: Int) -> Plan {
  var plan = paved_but_for(gap, width, length)
  plan.pavings = []
  for (id, from, to) in [(10, 0, gap), (20, gap + width, length)] {
    porch = fitted(lean_to(id, from, 50, to - from, 50, 200), [downspout(id + 1, 10)])
    plan.faces.push(Face { ..porch, capacity: max(10, (to - from) / 200 + 1) })
  }

  plan
}

test "a narrow place that mends everything is found, wherever it is" (
  at: Several,
  extra: Few,
  size: Few,
  is_paved: Bool,
) {
  (gap, length) = (600 + at * 10, 1600 + size * 200)
  plan = if is_paved {
    paved_but_for(gap, 110 + extra * 10, length)
  } else {
    roofed_but_for(gap, 10 + extra * 10, length)
  }

  [search] = searches(storm_over(plan)).filter(it => it.id == 2) else panic("no search")
  expect best_move(plan, search)?.left.size == 0
}

test "nothing is offered if every place is in front of a window" {
  wall = fitted(lean_to(1, 0, 0, 600, 100, 250), [window(2, 300, 600)])
  expect moves_for(plan_of([wall])).is_empty()
}

test "an unjoined L is mended without a place indoors ever being offered" {
  var plan = unjoined_l
  for _ in 0..4 {
    offers = moves_for(plan)
    for offer in offers {
      expect not (offer.placement.face().name == "Roof 2, west" and offer.placement.seat.at < 300)
      expect not (offer.placement.face().name == "Roof 1, south" and offer.placement.seat.at >= 700)
    }

    plan = offers[0].placement.house.plan
  }

  expect problems_of(storm_over(plan)).map(it => it.trouble) == [:unjoined(2, 0), :unjoined(3, 0)]
}

test "an unjoined T's main gutter gets its downspout beside the other roof" {
  offers = moves_for(unjoined_t).filter(offer => offer.placement.face().name == "Roof 1, south")
  expect offers.size == 1 and offers[0].placement.seat.at is not 350..=840
}

test "the one place where an eave is open to the sky is found" {
  covers = [lean_to(2, 0, 100, 940, 300, 500), lean_to(3, 950, 100, 1050, 300, 500)]
  faces = [lean_to(1, 0, 0, 2000, 100, 250)] + covers.map(it => Face { ..it, has_gutter: false })
  expect moves_for(plan_of(faces)).map(offer => offer.placement.seat.at) == [940]
}

test "nothing is offered for a gutter that's wholly under another roof" {
  var plan = drawn([(:gable, (0, 0), (1200, 600)), (:lean_to, (200, 100), (600, 300))])
  for _ in 0..2 {
    offers = moves_for(plan)
    expect offers.all(offer => offer.placement.face().name != "Roof 2")
    plan = offers[0].placement.house.plan
  }

  expect moves_for(plan).is_empty()
  expect problems_of(storm_over(plan)) is [Problem { trouble: :no_outlet(_), face: 2, .. }]
}

test "a stretch through a roof is mended by a downspout that puts the high point under it" (
  from: Several,
  width: Several,
) {
  cover = Face { ..lean_to(3, 50 + from * 20, 100, 50 + width * 10, 200, 400), has_gutter: false }
  plan = plan_of([fitted(lean_to(1, 0, 0, 1200, 100, 250), [downspout(2, 10)]), cover])
  expect problems_of(storm_over(plan)) is [Problem { trouble: :runs_through(..), .. }]
  [offer] = moves_for(plan) else panic("moving the one downspout can't help")
  expect offer.is_new and offer.left.is_empty()
}

test "a downspout isn't put at a roof's far wall, where it would only hide the stretch through it" {
  cover = Face { ..lean_to(3, 400, 100, 200, 200, 400), has_gutter: false }
  [first] = moves_for(plan_of([lean_to(1, 0, 0, 1200, 100, 250), cover])) else panic("there's one")
  expect first.left is [Problem { trouble: :runs_through(..), .. }]
  [second] = moves_for(first.placement.house.plan) else panic("there's one")
  expect second.is_new and second.left.is_empty()
}

test "a new downspout gets the lowest number that's free" {
  drained = fitted(lean_to(5, 0, 0, 500, 200, 250), [downspout(1, 100), downspout(3, 400)])
  offers = moves_for(plan_of([drained, lean_to(6, 0, 900, 500, 200, 250)]))
  expect offers.map(offer => offer.placement.number) == [2]
}

test "an overflow can be mended by moving the downspout above it" {
  upper = fitted(lean_to(1, 0, 0, 1000, 400, 500), [downspout(3, 100)])
  lower = fitted(lean_to(2, 0, 200, 300, 200, 250), [downspout(4, 280)])
  best = moves_for(plan_of([upper, Face { ..lower, capacity: 20 }]))[0]
  expect best.placement.id == 3 and best.placement.seat.at >= 300 and best.left.is_empty()
}

test "outdoors, a downspout that's in a drain is only moved out of a window's way" {
  var face = fitted(lean_to(1, 0, 0, 1000, 400, 250), [downspout(2, 100)])
  face.fixtures[0].part = :downspout(Downspout { number: 1, is_drained: true })
  expect moves_for(plan_of([Face { ..face, capacity: 30 }])).map(it => it.is_new) == [true]
  face.fixtures.push(window(3, 100, 100))
  expect moves_for(plan_of([face])).map(it => it.is_new) == [false]
}

test "a downspout indoors is moved out whenever its gutter has a place" (
  recipes: List<FaceRecipe>,
) {
  plan = generated_plan(recipes[..min(recipes.size, 3)])
  storm = storm_over(plan)
  for problem in problems_of(storm).filter(it => it.is_indoors()) {
    [search] = searches(storm).filter(it => it.id == problem.spout()) else panic("no search")
    part = new_downspout(plan)
    seats =
      clear_seats(storm.house, search.gutter).filter(it => has_room(plan, it, part, search.id))
    if best_move(plan, search) is some(offer) {
      expect not offer.left.any(it => it.is_indoors() and it.spout() == search.id)
    } else {
      expect seats.is_empty()
    }
  }
}

test "an offer places its downspout where it says, and changes nothing else" (
  recipes: List<FaceRecipe>,
) {
  plan = generated_plan(recipes[..min(recipes.size, 3)])
  for offer in moves_for(plan) {
    id = offer.placement.id
    var before = copy plan, after = copy offer.placement.house.plan
    expect after.face_with(id)?.id == offer.placement.seat.face
      and after.fixture(id)?.at == offer.placement.seat.at

    // It takes the place of a downspout with the same number, or of nothing.
    expect match before.fixture(id)?.part {
      some(:downspout(moved)) => not offer.is_new and moved.number == offer.placement.number
      some(_) => false
      none => offer.is_new
    }

    label = after.fixture(id)?.label()
    expect after.fixtures().count(fixture => fixture.label() == label) == 1

    expect not offer.left.any(it => it.trouble is :blocks(spout, _) and spout.id == id)
    remove(edit before, id)
    remove(edit after, id)
    expect before == after
  }
}

test "an offer predicts just the problems that taking it leaves" (recipes: List<RoofRecipe>) {
  plan = generated_house(recipes[..min(recipes.size, 2)])
  for offer in moves_for(plan) {
    taken = offer.placement.house.plan
    expect offer.left == problems_of(storm_over(taken))
  }
}

test "on joined roofs, each offer is on an eave that's left, and predicts what it leaves" (
  recipe: WingRecipe,
) {
  set_time_limit(120s)
  plan = generated_wings(WingRecipe { ..recipe, more: recipe.more[..min(recipe.more.size, 1)] })
  storm = storm_over(plan)
  (roofs, wanted) = (Roofs(storm.house), searches(storm))
  for search in wanted[..min(wanted.size, 2)] {
    offer = best_move(plan, search) else continue
    (face, at) = (offer.placement.piece().face, offer.placement.seat.at)
    expect roofs.has_eave(face, at - 5) and roofs.has_eave(face, at + 5)
    expect not offer.left.any(it => it.is_urgent() and it.spout() == search.id)
    expect offer.left == problems_of(storm_over(offer.placement.house.plan))
  }
}

test "a downspout is moved first from any part that's gone, even a hip end or a drain" {
  (face, at) = each((0, 600), (0, 350), (3, 800), (4, 250), (5, 100))
  var plan = with_main([(:hip, (350, 300), (850, 1250))])
  plan.faces[face].fixtures = [samples.drained(9, at)]
  first = searches(storm_over(plan))[0]
  offer = best_move(plan, first) else panic("there's a place")
  expect first.id == 9 and not offer.left.any(it => it.is_urgent())
}

test "a downspout above is moved if it overloads the wing's gutter by way of a valley" {
  var plan = with_main([(:gable, (700, 600), (1200, 950))])
  plan.faces[0].fixtures = [downspout(11, 690)]
  plan.faces[1].fixtures = [downspout(12, 600)]
  plan.faces[2].fixtures = [downspout(13, 10)]
  plan.faces[2].capacity = 35
  plan.faces.push(fitted(lean_to(9, 900, 350, 400, 300, 700), [downspout(14, 250)]))
  expect moves_for(plan).any(it => it.placement.id == 14 and it.left.is_empty())
}

fn pipes_for(plan: Plan) -> List<Offer> {
  storm = storm_over(plan)
  roofs = survey(storm.house.surfaces)
  soaking(storm).filter_map(spout => pipe_offer(storm.house, roofs, spout))
}

fn pipes_of(plan: Plan) -> List<Pipe> { pipes_for(plan).filter_map(it => it.placement.pipe) }

test "a downspout gets one pipe however many paths it soaks, and none if it soaks none" {
  twice = paved(along_the_wall, [(500, 600, 700, 720)])
  expect pipes_of(twice) == [Pipe { way: :outward, length: 170 }]
  expect pipes_of(fitted_main()).is_empty()

  var drained = along_the_wall
  drained.faces[0].fixtures = [samples.drained(9, 600)]
  expect pipes_of(drained).is_empty()
}

test "no pipe is offered for a downspout that would stay in front of an opening, or indoors" {
  var plan = along_the_wall
  match each("door", "window", "indoors") {
    "door" => plan.faces[0].fixtures.push(door(9, 600))
    "window" => plan.faces[0].fixtures.push(window(9, 600, 100))
    else => plan.faces.push(lean_to(9, 500, 650, 200, 100, 700))
  }

  expect soaking(storm_over(plan)).size == 1 and pipes_of(plan).is_empty()
}

test "an old pipe that soaks a path is replaced, even if it empties indoors or none is needed" {
  var plan = paved(fitted_main(), [(800, 600, 1000, 700)])
  plan.faces[0].fixtures[0].part = :downspout(Downspout { number: 1, lead: Lead { along: 300 } })
  if each(false, true) { plan.faces.push(lean_to(9, 800, 700, 200, 100, 700)) }
  [offer] = pipes_for(plan) else panic("there's one")
  expect offer.placement.pipe == Pipe { way: :outward, length: 10 }
  expect not offer.left.any(it => it.spout() == offer.placement.id)
}

fn loads_of(storm: Storm) -> List<(Id, Int, Int)> {
  storm.spouts.map(flow => (flow.spout.id, flow.load, flow.overflow))
}

fn brackets_of(storm: Storm) -> List<List<Bracket>> {
  spacing = storm.house.plan.settings.bracket_spacing
  storm.gutters.flat_map(it => it.gutter.eaves.map(eave => brackets_on(it.gutter, eave, spacing)))
}

// Checks the pipe for each downspout against the slow model, and against the storm that follows.
fn expect_right_pipes(plan: Plan) {
  storm = storm_over(plan)
  (problems, offers, model) = (problems_of(storm), pipes_for(plan), Roofs(storm.house))
  for flow in storm.spouts {
    spout = flow.spout
    own = problems.filter(it => it.spout() == spout.id)
    is_wanted = own.any(it => it.trouble is :soaks(..))
      and not own.any(it => it.trouble is :blocks(..) | :comes_down_inside(..))
    found = offers.filter(it => it.placement.id == spout.id)
    wanted = if is_wanted { model.dry_pipe(spout.face, spout.at, plan.pavings) } else { none }
    expect found.size == Int(wanted is not none)

    (along, out) = wanted else continue
    var typed = plan
    change_part(edit typed, spout.id, :downspout(Downspout {
      ..spout.downspout,
      lead: Lead { along, out },
    }))

    expect found[0].placement.house.plan == typed

    after = storm_over(typed)
    expect found[0].left == problems_of(after)
    expect found[0].left.all(it => it.spout() != spout.id or it.trouble is :backs_up(_))
    expect (after.accounts, after.steps, after.gutters)
      == (storm.accounts, storm.steps, storm.gutters)
    expect loads_of(after) == loads_of(storm) and brackets_of(after) == brackets_of(storm)
  }
}

test "a pipe is offered where an old plan has two things in one place, and moves neither" {
  var plan = along_the_wall
  plan.faces[0].fixtures.insert(each(0, 1), each(high_point(200, 600), downspout(200, 600)))
  expect not pipes_for(plan).is_empty()
  expect_right_pipes(plan)
}

// Paths seldom get wet by chance, so each of these is under a downspout's mouth.
data PathRecipe { west: Several, north: Several, east: Several, south: Several }

fn wetted(plan: Plan, first: PathRecipe, more: [PathRecipe]) -> Plan {
  var paths = List<(Int, Int, Int, Int)>()
  for index, flow in storm_over(plan).spouts {
    (x, y, path) = (flow.spout.mouth.x - 5, flow.spout.mouth.y - 5, more.get(index) else first)
    paths.push(
      (x - path.west * 10, y - path.north * 10, x + 10 + path.east * 10, y + 10 + path.south * 10)
    )
  }

  paved(plan, paths[..min(paths.size, 3)])
}

test "a pipe is the model's, dries every path, and changes no load, drop or bracket" (
  recipes: List<FaceRecipe>,
  first: PathRecipe,
  more: List<PathRecipe>,
) {
  expect_right_pipes(wetted(generated_plan(recipes[..min(recipes.size, 4)]), first, more))
}

test "on joined roofs too, a pipe is the model's and changes nothing else" (
  recipe: WingRecipe,
  first: PathRecipe,
  more: List<PathRecipe>,
) {
  set_time_limit(120s)
  expect_right_pipes(wetted(generated_wings(recipe), first, more))
}

import ../rules/brackets { Bracket, brackets_on }
import ../rules/fixtures { change_part }
import ../rules/model { Roofs }
import ../rules/pipes { Pipe }
import ../rules/plan { Downspout, Id, Lead, Plan }
import ../rules/samples {
  FaceRecipe, Several, WingRecipe, along_the_wall, door, downspout, drained, fitted_main,
  generated_plan, generated_wings, high_point, lean_to, paved, window,
}
import ../rules/storm { storm_over }
import ./gathering { gather_pipes }

fn pipes_of(plan: Plan) -> List<Pipe> {
  gather_pipes(storm_over(plan)).filter_map(it => it.placement.pipe)
}

test "a downspout gets one pipe however many paths it soaks, and none if it soaks none" {
  twice = paved(along_the_wall, [(500, 600, 700, 720)])
  expect pipes_of(twice) == [Pipe { way: :outward, length: 170 }]
  expect pipes_of(fitted_main()).is_empty()

  var into_a_drain = along_the_wall
  into_a_drain.faces[0].fixtures = [drained(9, 600)]
  expect pipes_of(into_a_drain).is_empty()
}

test "no pipe is offered for a downspout that would stay in front of an opening, or indoors" {
  var plan = along_the_wall
  match each("door", "window", "indoors") {
    "door" => plan.faces[0].fixtures.push(door(9, 600))
    "window" => plan.faces[0].fixtures.push(window(9, 600, 100))
    else => plan.faces.push(lean_to(9, 500, 650, 200, 100, 700))
  }

  expect soaking(storm_over(plan)).size == 1 and pipes_of(plan).is_empty()
}

test "an old pipe that soaks a path is replaced, even if it empties indoors or none is needed" {
  var plan = paved(fitted_main(), [(800, 600, 1000, 700)])
  plan.faces[0].fixtures[0].part = :downspout(Downspout { number: 1, lead: Lead { along: 300 } })
  if each(false, true) { plan.faces.push(lean_to(9, 800, 700, 200, 100, 700)) }
  [offer] = gather_pipes(storm_over(plan)) else panic("there's one")
  expect offer.placement.pipe == Pipe { way: :outward, length: 10 }
  expect not offer.left.any(it => it.spout() == offer.placement.id)
}

fn loads_of(storm: Storm) -> List<(Id, Int, Int)> {
  storm.spouts.map(flow => (flow.spout.id, flow.load, flow.overflow))
}

fn brackets_of(storm: Storm) -> List<List<Bracket>> {
  spacing = storm.house.plan.settings.bracket_spacing
  storm.gutters.flat_map(it => it.gutter.eaves.map(eave => brackets_on(it.gutter, eave, spacing)))
}

// Checks the pipe for each downspout against the slow model, and against the storm that follows.
fn expect_right_pipes(plan: Plan) {
  storm = storm_over(plan)
  (problems, offers, model) = (problems_of(storm), gather_pipes(storm), Roofs(storm.house))
  for flow in storm.spouts {
    spout = flow.spout
    own = problems.filter(it => it.spout() == spout.id)
    is_wanted = own.any(it => it.trouble is :soaks(..))
      and not own.any(it => it.trouble is :blocks(..) | :comes_down_inside(..))
    found = offers.filter(it => it.placement.id == spout.id)
    wanted = if is_wanted { model.dry_pipe(spout.face, spout.at, plan.pavings) } else { none }
    expect found.size == Int(wanted is not none)

    (along, out) = wanted else continue
    var typed = plan
    change_part(edit typed, spout.id, :downspout(Downspout {
      ..spout.downspout,
      lead: Lead { along, out },
    }))

    expect found[0].placement.house.plan == typed

    after = storm_over(typed)
    expect found[0].left == problems_of(after)
    expect found[0].left.all(it => it.spout() != spout.id or it.trouble is :backs_up(_))
    expect (after.accounts, after.steps, after.gutters)
      == (storm.accounts, storm.steps, storm.gutters)
    expect loads_of(after) == loads_of(storm) and brackets_of(after) == brackets_of(storm)
  }
}

test "a pipe is offered where an old plan has two things in one place, and moves neither" {
  var plan = along_the_wall
  plan.faces[0].fixtures.insert(each(0, 1), each(high_point(200, 600), downspout(200, 600)))
  expect not gather_pipes(storm_over(plan)).is_empty()
  expect_right_pipes(plan)
}

// Paths seldom get wet by chance, so each of these is under a downspout's mouth.
data PathRecipe { west: Several, north: Several, east: Several, south: Several }

fn wetted(plan: Plan, first: PathRecipe, more: [PathRecipe]) -> Plan {
  var paths = List<(Int, Int, Int, Int)>()
  for index, flow in storm_over(plan).spouts {
    (x, y, path) = (flow.spout.mouth.x - 5, flow.spout.mouth.y - 5, more.get(index) else first)
    paths.push(
      (x - path.west * 10, y - path.north * 10, x + 10 + path.east * 10, y + 10 + path.south * 10)
    )
  }

  paved(plan, paths[..min(paths.size, 3)])
}

test "a pipe is the model's, dries every path, and changes no load, drop or bracket" (
  recipes: List<FaceRecipe>,
  first: PathRecipe,
  more: List<PathRecipe>,
) {
  expect_right_pipes(wetted(generated_plan(recipes[..min(recipes.size, 4)]), first, more))
}

test "on joined roofs too, a pipe is the model's and changes nothing else" (
  recipe: WingRecipe,
  first: PathRecipe,
  more: List<PathRecipe>,
) {
  set_time_limit(120s)
  expect_right_pipes(wetted(generated_wings(recipe), first, more))
}

// Small plans for the tests of the rules.
import ./fixtures { Seat, nearest_seat, new_downspout, place }
import ./geometry { Point, Side }
import ./house { House, Surface }
import ./plan { Downspout, Face, Fixture, Id, Lead, Opening, Paving, Plan, Settings }
import ./roofs { Grip, RoofKind, add_roof, pulled, remove, reshape }
import ./shape { Edge, Shape, Wall }

// A rectangle that slopes south. The west end of its eave is at (x, y).
pub fn lean_to(id: Id, x: Int, y: Int, length: Int, depth: Int, height: Int) -> Face {
  shape = Shape { x, y, side: :south, length, depth }
  Face { id, group: id, name: "Face {id}", shape, height }
}

pub fn downspout(id: Id, at: Int) -> Fixture {
  Fixture { id, at, part: :downspout(Downspout { number: id }) }
}

pub fn drained(id: Id, at: Int) -> Fixture {
  Fixture { id, at, part: :downspout(Downspout { number: id, is_drained: true }) }
}

pub fn high_point(id: Id, at: Int) -> Fixture { Fixture { id, at, part: :high_point } }

pub fn window(id: Id, at: Int, width: Int, sill: Int = 90) -> Fixture {
  Fixture { id, at, part: :opening(Opening { kind: :window, width, sill, height: 120 }) }
}

pub fn door(id: Id, at: Int) -> Fixture {
  Fixture { id, at, part: :opening(Opening { kind: :door, width: 90, sill: 0, height: 210 }) }
}

pub fn in_gable(wall: Wall, opening: Fixture) -> Fixture { Fixture { ..opening, wall } }

pub fn fitted(face: Face, fixtures: List<Fixture>) -> Face { Face { ..face, fixtures } }

// At 36 mm an hour, each square meter sheds a hundredth of a liter a second.
pub fn plan_of(faces: List<Face>, rainfall: Int = 36) -> Plan {
  Plan { faces, pavings: [], settings: Settings { rainfall } }
}

pub fn surfaces_of(faces: List<Face>) -> List<Surface> { House(plan_of(faces)).surfaces }

// A hip roof of 10 m by 6 m, with its faces in the order south, east, north and west.
pub fn hip_roof() -> List<Face> {
  eaves = [(0, 600, Side.south), (1000, 600, Side.east), (1000, 0, Side.north), (0, 0, Side.west)]
  List.filled_by(4, index => {
    (x, y, side) = eaves[index]
    length = if index % 2 == 0 { 1000 } else { 600 }
    shape = Shape { x, y, side, length, depth: 300, left: :hip, right: :hip }
    Face { id: index + 1, group: 1, name: side.label, shape, height: 500 }
  })
}

pub type Corners = (RoofKind, (Int, Int), (Int, Int))

// An empty plot with roofs that were each dragged out from one corner to the opposite one.
pub fn drawn(roofs: [Corners]) -> Plan {
  var plan = Plan.empty()
  for (kind, from, to) in roofs {
    _ = add_roof(edit plan, kind, Point { x: from.0, y: from.1 }, Point { x: to.0, y: to.1 })
  }

  plan
}

// A gable roof from (0, 0) to (12, 6), and then these.
pub fn with_main(roofs: List<Corners>) -> Plan {
  main: List<Corners> = [(:gable, (0, 0), (1200, 600))]
  drawn(main + roofs)
}

// The wing of a T, which takes the main roof's south eave from 3.5 to 8.5 m.
pub const t_wing: Corners = (:gable, (350, 600), (850, 1250))

// A downspout at each end of the main roof's south eave, and one in the middle of its north eave.
pub const t_spouts: List<(Int, Int)> = [(10, 600), (1190, 600), (600, 0)]

// The T, joined, with a downspout on each of its three gutters.
pub const fitted_t = with_spouts(with_main([t_wing]), t_spouts)

// Each side of the last gable roof becomes a lean-to of its own, which is never a wing.
fn unjoined(take plan: Plan) -> Plan {
  plan.faces[3].group = 3
  plan
}

// Roofs of one height that just overlap. The L's arm runs in under the main roof, and the T's butts
// on it.
pub const unjoined_l = unjoined(with_main([(:gable, (700, 300), (1200, 950))]))
pub const unjoined_t = unjoined(with_main([(:gable, (350, 600), (850, 1200))]))

// A gable roof over (0, 0) to (10, 6), with a porch against the middle of its east end.
pub fn gabled_house(openings: List<Fixture>, on_porch: List<Fixture>) -> Plan {
  var plan = drawn([(:gable, (0, 0), (1000, 600))])
  plan.faces[0].fixtures = [drained(11, 500)] + openings
  plan.faces[1].fixtures = [drained(12, 500)]
  shape = Shape { x: 1150, y: 400, side: :east, length: 200, depth: 150 }
  plan.faces.push(Face { id: 3, group: 3, name: "Porch", shape, height: 240, fixtures: on_porch })
  plan
}

// The plan with a downspout added to the eave that has this name, or moved there.
pub fn hung(take plan: Plan, eave: Str, at: Int, spout: Downspout) -> Plan {
  face = plan.faces.first_where(it => it.name == eave)?.id else panic("there's no {eave}")
  is_placed = place(edit plan, 100 + spout.number, :downspout(spout), Seat { face, at })
  if is_placed { plan } else { panic("there's no room on {eave}") }
}

// The plan with more downspouts, each exactly at one of these spots.
pub fn with_spouts(take plan: Plan, spots: [(Int, Int)]) -> Plan {
  for (x, y) in spots {
    part = new_downspout(plan)
    seat = nearest_seat(plan, part, Point { x, y }, 0.0) else panic("there's no gutter there")
    place(edit plan, plan.fresh_id(), part, seat)
  }

  plan
}

// The plan with these paths, each given by its north-west and south-east corners.
pub fn paved(take plan: Plan, paths: [(Int, Int, Int, Int)]) -> Plan {
  for (left, top, right, bottom) in paths {
    (id, name) = (plan.fresh_id(), "Path {plan.pavings.size + 1}")
    plan.pavings.push(Paving { id, name, left, top, right, bottom })
  }

  plan
}

// The main roof and then these, with D1 at (6, 6) and D2 at (6, 0).
pub fn fitted_main(roofs: List<Corners> = []) -> Plan {
  plan = hung(with_main(roofs), "Roof 1, south", 600, Downspout { number: 1 })
  hung(plan, "Roof 1, north", 600, Downspout { number: 2 })
}

// The same with a path along the whole south wall, which D1 soaks wherever it hangs.
pub const along_the_wall = paved(fitted_main(), [(-100, 600, 1300, 700)])

// The unjoined L with a downspout on each eave. D4's is under the main roof for its first 3 m.
pub fn fitted_unjoined_l(d4_at: Int, is_drained: Bool = false) -> Plan {
  var plan = hung(unjoined_l, "Roof 1, north", 600, Downspout { number: 1 })
  plan = hung(plan, "Roof 1, south", 350, Downspout { number: 2 })
  plan = hung(plan, "Roof 2, east", 10, Downspout { number: 3 })
  hung(plan, "Roof 2, west", d4_at, Downspout { number: 4, is_drained })
}

// Generated plans are built from few and small numbers, so that their roofs often touch, overlap
// and spill onto one another.
pub type Few = Int where 0 <= it <= 4
pub type Several = Int where 0 <= it <= 24

pub type PartRecipe =
  | plain
  | led(along: Few, out: Few)
  | drained
  | high
  | opening(width: Few)
  | door(Wall)

// Steps of 10 cm that take a roof off the whole meters.
pub type Digit = Int where 0 <= it <= 9
pub data Nudge { x: Digit, y: Digit, length: Digit, depth: Digit }

const no_nudge = Nudge { x: 0, y: 0, length: 0, depth: 0 }

pub data FaceRecipe {
  x: Few,
  y: Few,
  side: Side,
  length: Few,
  depth: Few,
  left: Edge,
  right: Edge,
  nudge: Nudge?,
  storey: Few,
  gutter: Few,
  parts: List<(Several, PartRecipe)>,
}

// Faces that are drawn one by one seldom meet at a corner, so these are whole roofs. Each part is
// on one of the roof's faces.
pub data RoofRecipe {
  kind: RoofKind,
  x: Few,
  y: Few,
  width: Few,
  height: Few,
  nudge: Nudge?,
  storey: Few,
  gutter: Few,
  parts: List<(Few, Several, PartRecipe)>,
}

pub fn generated_house(recipes: [RoofRecipe], rainfall: Int = 200) -> Plan {
  var plan = plan_of([], rainfall: rainfall)
  for recipe in recipes[..min(recipes.size, 3)] {
    nudge = recipe.nudge else no_nudge
    from = Point { x: recipe.x * 100 + nudge.x * 10, y: recipe.y * 100 + nudge.y * 10 }
    to = Point {
      x: from.x + (recipe.width + 1) * 100 + nudge.length * 10,
      y: from.y + (recipe.height + 1) * 100 + nudge.depth * 10,
    }

    first = plan.faces.size
    _ = add_roof(edit plan, recipe.kind, from, to)
    for index in first..plan.faces.size {
      edit face = plan.faces[index]
      face.height = 200 + recipe.storey * 100
      face.has_gutter = recipe.gutter > 0 or index > first
      face.capacity = 10 + recipe.gutter * (index - first + 1) * 2
    }

    for (side, place, part) in recipe.parts[..min(recipe.parts.size, 6)] {
      id = plan.fresh_id()
      edit face = plan.faces[first + side % (plan.faces.size - first)]
      face.fixtures.push(generated_fixture(id, face, place, part))
    }
  }

  plan
}

// One wing, on the eave that `side` picks. It's flush with an end if its `place` is 0 or 1.
pub data Wing {
  is_hip: Bool,
  side: Side,
  place: Several,
  width: Several,
  behind: Several,
  out: Digit,
}

// Roofs at random are seldom wings, so these are put where they're likely to be. The host is drawn
// after some of them, and each part is on one of the faces.
pub data WingRecipe {
  host: RoofKind,
  nudge: Nudge,
  first: Wing,
  more: List<Wing>,
  drawn_after: Few,
  other: RoofRecipe?,
  bare: Several,
  parts: List<(Several, Several, PartRecipe)>,
}

pub fn generated_wings(recipe: WingRecipe) -> Plan {
  corner = (400 + recipe.nudge.length * 10, 200 + recipe.nudge.depth * 10)
  wings: List<Wing> = [recipe.first] + recipe.more[..min(recipe.more.size, 3)]
  var plan = plan_of([], rainfall: 300)
  var host = drawn([(recipe.host, (0, 0), corner)])
  for edit face in host.faces { face.height = RoofKind.gable.height }

  // The wings are drawn against the host, so that the tool turns their ridges.
  eaves = host.faces.map(face => face.shape)
  for wing in wings {
    eave = eaves.first_where(it => it.side == wing.side) else eaves[0]
    width = min(100 + wing.width * 10, corner.1)
    along = if wing.place == 1 { eave.length - width } else { wing.place / 2 * 30 }
    (from, to) = (
      eave.point(along, up: wing.behind / 3 * 30),
      eave.point(along + width, up: -50 - wing.out * 30),
    )
    _ = add_roof(edit host, if wing.is_hip { :hip } else { :gable }, from, to)
  }

  plan.faces = host.faces.sorted_by(face => if face.group == 1 {
    2 * recipe.drawn_after + 1
  } else {
    2 * face.group
  })

  for index, edit face in plan.faces {
    face.has_gutter = index + 1 != recipe.bare
    face.capacity = 10 + index % 3 * 10
  }

  for (which, place, part) in recipe.parts[..min(recipe.parts.size, 8)] {
    (id, index) = (plan.fresh_id(), which % plan.faces.size)
    fixture = generated_fixture(id, plan.faces[index], place, part)
    plan.faces[index].fixtures.push(fixture)
  }

  other = generated_house(if recipe.other is some(it) { [it][..] } else { [] })
  for face in other.faces {
    fixtures = face.fixtures.map(it => Fixture { ..it, id: it.id + 100 })
    plan.faces.push(Face {
      ..face,
      id: face.id + 100,
      group: 100,
      height: face.height + 120,
      fixtures,
    })
  }

  plan
}

pub type Tweak = pull(Grip, Several) | ends(Edge, Edge) | delete

// The plan with a few of its faces changed one by one, so that its roofs may no longer be whole.
pub fn tweaked(take plan: Plan, tweaks: [(Several, Tweak)]) -> Plan {
  for (which, tweak) in tweaks[..min(tweaks.size, 2)] {
    face = copy (plan.faces.get(which % max(plan.faces.size, 1)) else break)
    shape = face.shape
    match tweak {
      :pull(grip, steps) => {
        by = (steps - 12) * 10
        along = if grip == :right { shape.length + by } else { by }
        point = shape.point(along, up: if grip == :ridge { shape.depth + by } else { by })
        reshape(edit plan, face.id, pulled(shape, grip, point) else continue)
      }
      :ends(left, right) => _ = reshape(edit plan, face.id, Shape { ..shape, left, right })
      :delete => remove(edit plan, face.id)
    }
  }

  plan
}

pub fn generated_plan(recipes: [FaceRecipe], rainfall: Int = 200) -> Plan {
  var plan = plan_of([], rainfall: rainfall)
  for recipe in recipes[..min(recipes.size, 7)] {
    plan.faces.push(generated_face(plan.fresh_id(), recipe))
  }

  id = plan.fresh_id()
  plan.pavings.push(Paving { id, name: "Path", left: 0, top: 200, right: 400, bottom: 300 })
  plan
}

fn generated_face(id: Id, recipe: FaceRecipe) -> Face {
  nudge = recipe.nudge else no_nudge
  shape = Shape {
    x: recipe.x * 100 + nudge.x * 10,
    y: recipe.y * 100 + nudge.y * 10,
    side: recipe.side,
    length: (recipe.length + 1) * 100 + nudge.length * 10,
    depth: (recipe.depth + 1) * 100 + nudge.depth * 10,
    left: recipe.left,
    right: recipe.right,
  }

  var face = Face { id, group: id, name: "Face {id}", shape, height: 200 + recipe.storey * 100 }
  face.has_gutter = recipe.gutter > 0
  face.capacity = max(recipe.gutter, 1) * 10
  for index, (place, part) in recipe.parts[..min(recipe.parts.size, 6)] {
    face.fixtures.push(generated_fixture(id + index + 1, face, place, part))
  }

  face
}

fn generated_fixture(id: Id, face: Face, place: Several, recipe: PartRecipe) -> Fixture {
  at = face.nearest_seat(place * 20)
  match recipe {
    :plain => downspout(id, at)
    :led(along, out) => {
      lead = Lead { along: along * 100 - 200, out: out * 100 }
      Fixture { id, at, part: :downspout(Downspout { number: id, lead }) }
    }
    :drained => drained(id, at)
    :high => high_point(id, at)
    :opening(width) => window(id, at, 50 + width * 50)
    :door(wall) if wall != :eave and face.shape.has_wall(wall) => {
      in_gable(wall, door(id, min(at, face.shape.reach())))
    }
    :door(_) => door(id, at)
  }
}

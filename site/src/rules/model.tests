// A slow, plain model of where rain falls and where it goes. It's written from README.md, and calls
// none of the rules' code, so keep it that way.
import ./gutters { Gutter }
import ./plan { Face, Fixture, Id, Plan }

type Spot = (Int, Int)

// One step along an eave from its left end, and one step up its slope.
fn axes(face: Face) -> (Spot, Spot) {
  match face.shape.side {
    :south => ((1, 0), (0, -1))
    :north => ((-1, 0), (0, 1))
    :east => ((0, -1), (-1, 0))
    :west => ((0, 1), (1, 0))
  }
}

fn spot_on(face: Face, along: Int, up: Int) -> Spot {
  (right, uphill) = axes(face)
  (face.shape.x + along * right.0 + up * uphill.0, face.shape.y + along * right.1 + up * uphill.1)
}

// A face's corners. Its hips may meet before it has its full depth.
fn polygon(face: Face) -> List<Spot> {
  shape = face.shape
  (left, right) = (inset(shape.left.name), inset(shape.right.name))
  var top: Int = shape.depth
  while (left + right) * top > shape.length { top -= 5 }
  [(0, 0), (Int(shape.length), 0), (shape.length - right * top, top), (left * top, top)].map(
    it => spot_on(face, it.0, it.1)
  )
}

table inset(edge: Str) -> Int {
  "hip"    => 1
  "valley" => -1
  else     => 0
}

fn is_in(corners: [Spot], spot: Spot) -> Bool {
  for index, from in corners {
    to = corners[(index + 1) % corners.size]
    if (to.0 - from.0) * (spot.1 - from.1) > (to.1 - from.1) * (spot.0 - from.0) { return false }
  }

  true
}

pub type Roofs { faces: List<Face>, polygons: List<List<Spot>> }

pub fn Roofs.new(faces: [Face]) -> Roofs { Roofs { faces, polygons: faces.map(polygon) } }

// The face and the 10 cm of its eave that get what falls on a spot from this height.
fn Roofs.hit(self, spot: Spot, height: Int) -> (Size, Size)? {
  var top: Size? = none
  for index, face in @faces {
    if face.height >= height or not is_in(@polygons[index], spot) { continue }
    if top is some(other) and @faces[other].height > face.height { continue }
    top = index
  }

  face = @faces[try top]
  right = axes(face).0
  along = (spot.0 - face.shape.x) * right.0 + (spot.1 - face.shape.y) * right.1
  (try top, along.clamp(0, face.shape.length - 1) / 10)
}

// Drops rain on each quarter of each grid square, and returns the square centimeters that drain to
// each 10 cm of each eave.
pub fn Roofs.areas(self) -> List<List<Int>> {
  var areas = @faces.map(face => List.filled(face.shape.length / 10, 0))
  corners = @polygons.flat_map(it => it)
  (xs, ys) = (corners.map(it => it.0.floor_div(10)), corners.map(it => it.1.floor_div(10)))
  for x in (xs.min() else 0)..=(xs.max() else 0) {
    for y in (ys.min() else 0)..=(ys.max() else 0) {
      for (dx, dy) in [(4, 1), (9, 4), (6, 9), (1, 6)] {
        if @hit((x * 10 + dx, y * 10 + dy), 9999) is some((face, step)) { areas[face][step] += 25 }
      }
    }
  }

  areas
}

// The water at each place, in the same units as a Storm's. `stretches` and `spouts` have each one's
// load and overflow, and `steps` has what each 10 cm of an eave passes on and spills.
pub data Water {
  steps: List<List<(Int, Int)>>,
  stretches: Map<(Size, Size), (Int, Int)> = Map(),
  spouts: Map<Id, (Int, Int)> = Map(),
  overflowed: Int = 0,
  dripped: Int = 0,
  let_out: Map<Id, Int> = Map(),
}

// 25 cm² in a millimeter an hour is one unit, and so this is a hundredth of a liter a second.
const units_of_capacity = 14_400

data Flood { roofs: Roofs, arriving: List<List<Int>>, water: Water }

// Follows the water from the highest eave down. It takes the gutters' stretches as they're given.
pub fn water_on(plan: Plan, gutters: [Gutter]) -> Water {
  roofs = Roofs(plan.faces)
  arriving = roofs.areas().map(areas => areas.map(area => area / 25 * plan.settings.rainfall))
  steps = arriving.map(amounts => amounts.map(_ => (0, 0)))
  var flood = Flood { roofs, arriving, water: Water { steps } }
  for height in Set.of(plan.faces.map(face => face.height).sorted().reversed()) {
    for number, gutter in gutters {
      if plan.faces[gutter.eaves[0].face].height == height { flood.fill(number, gutter) }
    }

    for index, face in plan.faces {
      if face.height != height { continue }
      if face.has_gutter {
        for fixture in face.fixtures { flood.pour(face, fixture, plan.settings.downspout_capacity) }
      } else {
        flood.drip(index, face)
      }
    }
  }

  flood.water
}

// Drops water beside an eave, and returns how much of it gets to the ground.
fn Flood.fall(edit self, amount: Int, from: Face, along: Int, out: Int) -> Int {
  (face, step) = @roofs.hit(spot_on(from, along + 5, -out - 5), from.height) else return amount
  @arriving[face][step] += amount
  0
}

fn Flood.drip(edit self, index: Size, face: Face) {
  for step in 0..face.shape.length / 10 {
    amount = @arriving[index][step]
    @water.steps[index][step] = (0, amount)
    landed = @fall(amount, face, step * 10, 0)
    @water.dripped += landed
  }
}

fn Flood.fill(edit self, number: Size, gutter: Gutter) {
  faces = copy @roofs.faces
  one_lap = gutter.eaves.flat_map(eave => {
    List.filled_by(faces[eave.face].shape.length / 10, step => (eave.face, step))
  })

  smallest = gutter.eaves.map(eave => faces[eave.face].capacity).min() else panic("it has an eave")
  for order, stretch in gutter.stretches {
    var steps: List<(Size, Int)> =
      copy (one_lap + one_lap)[stretch.start.at / 10..stretch.end.at / 10]
    var outlet: Id? = none
    if stretch.end.role is :outlet(id) { outlet = id }
    if stretch.start.role is :outlet(id) {
      outlet = id
      steps.reverse()
    }

    turns = steps.any(it => faces[it.0].shape.side != faces[steps[0].0].shape.side)
    percent = if outlet is none { 0 } else if turns { 85 } else { 100 }
    var load = 0, held = 0
    for (face, step) in steps {
      amount = @arriving[face][step]
      spilled = max(0, held + amount - smallest * units_of_capacity * percent / 100)
      (load, held) = (load + amount, held + amount - spilled)
      @water.steps[face][step] = (held, spilled)
      landed = @fall(spilled, faces[face], step * 10, 0)
      @water.overflowed += landed
    }

    @water.stretches[(number, order)] = (load, load - held)
    if outlet is some(id) { @water.spouts.get_or_insert(id, (0, 0)).0 += held }
  }
}

fn Flood.pour(edit self, face: Face, fixture: Fixture, capacity: Int) {
  :downspout(downspout) = fixture.part else return
  load = @water.spouts[fixture.id].0
  taken = min(load, capacity * units_of_capacity)
  @water.spouts[fixture.id] = (load, load - taken)
  backed_up = @fall(load - taken, face, fixture.at, 0)
  @water.overflowed += backed_up
  lead = downspout.lead
  let_out = if downspout.is_drained {
    taken
  } else {
    @fall(taken, face, fixture.at + lead.along, lead.out)
  }

  @water.let_out[fixture.id] = let_out
}

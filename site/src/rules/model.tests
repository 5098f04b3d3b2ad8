// A slow, plain model of where rain falls and where it goes. It's written from README.md, and calls
// none of the rules' code, so keep it that way. It's told which roofs are wings on which eaves, and
// which faces are raised over a third roof, and works out their shapes itself.
import ./gutters { Gutter }
import ./house { House }
import ./plan { Face, Fixture, Id, Paving }

type Spot = (Int, Int)

// One step along an eave from its left end, and one step up its slope.
fn axes(face: Face) -> (Spot, Spot) {
  match face.shape.side {
    :south => ((1, 0), (0, -1))
    :north => ((-1, 0), (0, 1))
    :east => ((0, -1), (-1, 0))
    :west => ((0, 1), (1, 0))
  }
}

fn spot_on(face: Face, along: Int, up: Int) -> Spot {
  (right, uphill) = axes(face)
  (face.shape.x + along * right.0 + up * uphill.0, face.shape.y + along * right.1 + up * uphill.1)
}

// A face's corners. Its hips may meet before it has its full depth.
fn polygon(face: Face) -> List<Spot> {
  shape = face.shape
  (left, right) = (inset(shape.left.name), inset(shape.right.name))
  var top: Int = shape.depth
  while (left + right) * top > shape.length { top -= 5 }
  [(0, 0), (Int(shape.length), 0), (shape.length - right * top, top), (left * top, top)].map(
    it => spot_on(face, it.0, it.1)
  )
}

table inset(edge: Str) -> Int {
  "hip"    => 1
  "valley" => -1
  else     => 0
}

fn is_in(corners: [Spot], spot: Spot) -> Bool {
  for index, from in corners {
    to = corners[(index + 1) % corners.size]
    if (to.0 - from.0) * (spot.1 - from.1) > (to.1 - from.1) * (spot.0 - from.0) { return false }
  }

  true
}

// How far a spot is along a face's eave, and up its slope.
fn place_on(face: Face, spot: Spot) -> Spot {
  ((right, uphill), (x, y)) = (axes(face), (spot.0 - face.shape.x, spot.1 - face.shape.y))
  (x * right.0 + y * right.1, x * uphill.0 + y * uphill.1)
}

// A wing's faces, and where it is on the eave of its `host`, which is a face of the roof `over`.
data Wing { faces: List<Size>, over: List<Size>, host: Size, from: Int, to: Int, out: Int }

pub type Roofs {
  faces: List<Face>,
  polygons: List<List<Spot>>,
  wings: List<Wing>,
  raised: List<Bool>,
}

pub fn Roofs.new(house: House) -> Roofs {
  faces = house.plan.faces
  wings = house.joins.map(join => {
    places =
      join.wing.faces.flat_map(it => polygon(faces[it])).map(it => place_on(faces[join.face], it))
    (alongs, ups) = (places.map(it => it.0).sorted(), places.map(it => it.1).sorted())
    Wing {
      faces: join.wing.faces,
      over: join.host.faces,
      host: join.face,
      from: alongs[0],
      to: alongs[alongs.size - 1],
      out: -ups[0],
    }
  })

  Roofs {
    faces,
    polygons: faces.map(polygon),
    wings,
    raised: house.surfaces.map(it => it.is_raised),
  }
}

type Role = left | right | front | back

fn Roofs.role(self, wing: Wing, index: Size) -> Role {
  ((right, uphill), own) = (axes(@faces[wing.host]), axes(@faces[index]).1)
  if own == right {
    :left
  } else if own == uphill {
    :front
  } else if own == (-right.0, -right.1) {
    :right
  } else {
    :back
  }
}

fn Roofs.side_depth(self, wing: Wing, index: Size) -> Int {
  if wing.faces.size == 4 {
    (wing.to - wing.from).ceil_div(20) * 10
  } else {
    @faces[index].shape.depth
  }
}

// A wing's sides go on as far as the valleys, and nothing else that's behind the eave is left.
fn Roofs.is_on_wing(self, wing: Wing, index: Size, spot: Spot) -> Bool {
  (along, up) = place_on(@faces[wing.host], spot)
  (from_left, from_right, from_front) = (along - wing.from, wing.to - along, up + wing.out)
  inward = match @role(wing, index) {
    :back => return false
    :front => return 0 <= from_front <= min(from_left, from_right)
    :left => from_left
    :right => from_right
  }

  0 <= inward <= @side_depth(wing, index)
    and up <= inward
    and from_front >= if wing.faces.size == 4 { inward } else { 0 }
}

fn Roofs.is_on(self, index: Size, spot: Spot) -> Bool {
  if @wings.first_where(it => it.faces.has(index)) is some(wing) {
    return @is_on_wing(wing, index, spot)
  }

  is_in(@polygons[index], spot)
    and not @wings.any(
      wing => wing.over.has(index) and wing.faces.any(it => @is_on_wing(wing, it, spot))
    )
}

// The face and the 10 cm of its eave that get what falls on a spot from this height.
fn Roofs.hit(self, spot: Spot, height: Int) -> (Size, Size)? {
  var top: Size? = none
  for index, face in @faces {
    if face.height >= height or not @is_on(index, spot) { continue }
    if top is some(other)
        and (@faces[other].height, @raised[other]) > (face.height, @raised[index]) {
      continue
    }

    top = index
  }

  face = @faces[try top]
  (try top, place_on(face, spot).0.clamp(0, face.shape.length - 1) / 10)
}

// Drops rain on each quarter of each grid square, and returns the square centimeters that drain to
// each 10 cm of each eave.
pub fn Roofs.areas(self) -> List<List<Int>> {
  var areas = @faces.map(face => List.filled(face.shape.length / 10, 0))
  corners = @polygons.flat_map(it => it)
  (xs, ys) = (corners.map(it => it.0.floor_div(10)), corners.map(it => it.1.floor_div(10)))
  for x in (xs.min() else 0)..=(xs.max() else 0) {
    for y in (ys.min() else 0)..=(ys.max() else 0) {
      for (dx, dy) in [(4, 1), (9, 4), (6, 9), (1, 6)] {
        if @hit((x * 10 + dx, y * 10 + dy), 9999) is some((face, step)) { areas[face][step] += 25 }
      }
    }
  }

  areas
}

// The water at each place, in the same units as a Storm's. `stretches` and `spouts` have each one's
// load and overflow, and `steps` has what each 10 cm of an eave passes on and spills.
pub data Water {
  steps: List<List<(Int, Int)>>,
  stretches: Map<(Size, Size), (Int, Int)> = Map(),
  spouts: Map<Id, (Int, Int)> = Map(),
  overflowed: Int = 0,
  dripped: Int = 0,
  let_out: Map<Id, Int> = Map(),
}

// 25 cm² in a millimeter an hour is one unit, and so this is a hundredth of a liter a second.
const units_of_capacity = 14_400

data Flood { roofs: Roofs, arriving: List<List<Int>>, water: Water }

// Follows the water from the highest eave down. It takes the gutters' stretches as they're given,
// and is for plans where each face has one capacity. Entries that change that are in
// capacity.tests.
pub fn water_on(house: House, gutters: [Gutter]) -> Water {
  (plan, roofs) = (house.plan, Roofs(house))
  arriving = roofs.areas().map(areas => areas.map(area => area / 25 * plan.settings.rainfall))
  steps = arriving.map(amounts => amounts.map(_ => (0, 0)))
  var flood = Flood { roofs, arriving, water: Water { steps } }
  for height in Set.of(plan.faces.map(face => face.height).sorted().reversed()) {
    for wing in flood.roofs.wings.filter(it => plan.faces[it.host].height == height) {
      flood.run_valleys(wing)
    }

    for number, gutter in gutters {
      if plan.faces[gutter.eaves[0].face].height == height { flood.fill(number, gutter) }
    }

    for index, face in plan.faces {
      if face.height != height { continue }
      if face.has_gutter {
        for fixture in face.fixtures {
          if flood.roofs.has_eave(index, fixture.at - 5)
              and flood.roofs.has_eave(index, fixture.at + 5) {
            flood.pour(face, fixture, plan.settings.downspout_capacity)
          }
        }
      } else {
        flood.drip(index, face)
      }
    }
  }

  flood.water
}

// Drops water beside an eave, and returns how much of it gets to the ground.
fn Flood.fall(edit self, amount: Int, from: Face, along: Int, out: Int) -> Int {
  (face, step) = @roofs.hit(spot_on(from, along + 5, -out - 5), from.height) else return amount
  @arriving[face][step] += amount
  0
}

// There's no eave across a wing's width, nor on the wing behind its host's.
pub fn Roofs.has_eave(self, index: Size, along: Int) -> Bool {
  @wings.all(wing => {
    if wing.host == index { return not (wing.from < along < wing.to) }
    not wing.faces.has(index) or place_on(@faces[wing.host], spot_on(@faces[index], along, 0)).1 < 0
  })
}

// The 10 cm of a face's eave that's left beside a spot, if there is one.
fn Roofs.step_beside(self, index: Size, spot: Spot) -> Int? {
  along = place_on(@faces[index], spot).0
  sides = [along - 5, along + 5].filter(
    it => 0 < it < @faces[index].shape.length and @has_eave(index, it)
  )
  try sides.first() / 10
}

// What comes down to where there's no eave goes to the foot of the valley on its side of the ridge.
fn Flood.run_valleys(edit self, wing: Wing) {
  roofs = copy @roofs
  host = roofs.faces[wing.host]
  [left, right] = [Role.left, Role.right].filter_map(
    role => wing.faces.first_where(it => roofs.role(wing, it) == role)
  ) else panic("a wing has two sides")
  ridge = if left > right {
    wing.from + roofs.side_depth(wing, left)
  } else {
    wing.to - roofs.side_depth(wing, right)
  }

  for index in [wing.host] + wing.faces {
    for step in 0..roofs.faces[index].shape.length / 10 {
      along = place_on(host, spot_on(roofs.faces[index], step * 10 + 5, 0)).0
      if roofs.has_eave(index, step * 10 + 5) or not (wing.from <= along <= wing.to) { continue }
      foot = spot_on(host, if along < ridge { wing.from } else { wing.to }, 0)
      side = if along < ridge { left } else { right }
      to = if index == wing.host and roofs.step_beside(index, foot) is not none {
        index
      } else {
        side
      }

      amount = @arriving[index][step]
      @water.steps[index][step] = (0, amount)
      @arriving[to][roofs.step_beside(to, foot) else panic("a wing has an eave")] += amount
    }
  }
}

fn Flood.drip(edit self, index: Size, face: Face) {
  for step in 0..face.shape.length / 10 {
    if not @roofs.has_eave(index, step * 10 + 5) { continue }
    amount = @arriving[index][step]
    @water.steps[index][step] = (0, amount)
    landed = @fall(amount, face, step * 10, 0)
    @water.dripped += landed
  }
}

fn Flood.fill(edit self, number: Size, gutter: Gutter) {
  faces = copy @roofs.faces
  one_lap = gutter.eaves.flat_map(eave => {
    List.filled_by(eave.length / 10, step => (eave.face, eave.from / 10 + step))
  })

  smallest = gutter.eaves.map(eave => faces[eave.face].capacity).min() else panic("it has an eave")
  for order, stretch in gutter.stretches {
    var steps: List<(Size, Int)> =
      copy (one_lap + one_lap)[stretch.start.at / 10..stretch.end.at / 10]
    var outlet: Id? = none
    if stretch.end.role is :outlet(id) { outlet = id }
    if stretch.start.role is :outlet(id) {
      outlet = id
      steps.reverse()
    }

    turns = steps.any(it => faces[it.0].shape.side != faces[steps[0].0].shape.side)
    percent = if outlet is none { 0 } else if turns { 85 } else { 100 }
    var load = 0, held = 0
    for (face, step) in steps {
      amount = @arriving[face][step]
      spilled = max(0, held + amount - smallest * units_of_capacity * percent / 100)
      (load, held) = (load + amount, held + amount - spilled)
      @water.steps[face][step] = (held, spilled)
      landed = @fall(spilled, faces[face], step * 10, 0)
      @water.overflowed += landed
    }

    @water.stretches[(number, order)] = (load, load - held)
    if outlet is some(id) { @water.spouts.get_or_insert(id, (0, 0)).0 += held }
  }
}

fn Flood.pour(edit self, face: Face, fixture: Fixture, capacity: Int) {
  :downspout(downspout) = fixture.part else return
  load = @water.spouts[fixture.id].0
  taken = min(load, capacity * units_of_capacity)
  @water.spouts[fixture.id] = (load, load - taken)
  backed_up = @fall(load - taken, face, fixture.at, 0)
  @water.overflowed += backed_up
  lead = downspout.lead
  let_out = if downspout.is_drained {
    taken
  } else {
    @fall(taken, face, fixture.at + lead.along, lead.out)
  }

  @water.let_out[fixture.id] = let_out
}

// For each stretch with a downspout that goes in under a higher roof and comes out again, the
// places in the middle of its grid squares that are under one.
pub fn Roofs.covered_between(self, gutter: Gutter) -> List<List<Spot>> {
  one_lap = gutter.eaves.flat_map(eave => {
    List.filled_by(eave.length / 10, step => (eave.face, eave.from + step * 10))
  })

  gutter.stretches.filter_map(stretch => {
    if stretch.start.role is not :outlet(_) and stretch.end.role is not :outlet(_) { return none }

    var path = "", covered = List<Spot>()
    for (face, at) in (one_lap + one_lap)[stretch.start.at / 10..stretch.end.at / 10] {
      spot = spot_on(@faces[face], at + 5, -5)
      is_under = @hit(spot, 9999) is some((top, _)) and @faces[top].height > @faces[face].height
      path.add(if is_under { "#" } else { " " })
      if is_under { covered.push(spot) }
    }

    if path.contains(" #") and path.cut_text(" #").1?.contains(" ") == true {
      covered
    } else {
      none
    }
  })
}

// Whether a spot is in front of a door, or of a window whose sill is at the ground.
fn Roofs.is_doorstep(self, spot: Spot) -> Bool {
  @faces.any(face => face.fixtures.any(fixture => {
    :opening(opening) = fixture.part else return false
    (along, up) = place_on(face, spot)
    (across, out) = match fixture.wall {
      :eave => (along, -up)
      :left => (up, -along)
      :right => (up, along - face.shape.length)
    }

    reach = if opening.kind == :door { 300 } else { 100 }
    (opening.kind == :door or opening.sill == 0)
      and F64((across - fixture.at).abs()) < F64(opening.width) / 2.0 + 20.0
      and -60 <= out <= reach
  }))
}

// The pipe to offer a downspout, as how far it goes to the right and outward. It doesn't ask
// whether the downspout may stay where it is.
pub fn Roofs.dry_pipe(self, face: Size, at: Int, pavings: [Paving]) -> Spot? {
  var fit = List<Spot>()
  for (right, out) in [(0, 1), (-1, 0), (1, 0)] {
    for steps in 1..=30 {
      lead = (right * steps * 10, out * steps * 10)
      (x, y) = spot_on(@faces[face], at + lead.0 + 5, -lead.1 - 5)
      soaks = pavings.any(it => {
        (east, south) =
          (max(0, max(it.left - x, x - it.right)), max(0, max(it.top - y, y - it.bottom)))
        F64(east).hypot(F64(south)) < 50.0
      })

      is_in_the_way = List
        .filled_by(steps * 10 + 1, cm => (at + right * cm, -out * cm))
        .any(((along, up)) => {
          @is_doorstep(spot_on(@faces[face], along, up))
            or @hit(spot_on(@faces[face], along + 5, up - 5), 9999) is not none
        })

      if not soaks and not is_in_the_way { fit.push(lead) }
    }
  }

  fit.sorted_by(lead => lead.0.abs() + lead.1).first()
}

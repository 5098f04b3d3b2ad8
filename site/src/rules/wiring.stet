// Turns a plan into a network. There's a channel for each grid step of each eave, and one for each
// downspout.
import ./catchment { Strip, Survey, falls_on, strip_below, strip_count }
import ./fall { Stretch }
import ./geometry { Point, grid }
import ./gutters { Gutter }
import ./house { House, Surface, has_gutter_at }
import ./landing { mouth_of }
import ./network { Channel, Flow }
import ./plan { Downspout, Face, Fixture, Id, Lead }
import ./shape { spot }

// A gutter that turns a corner carries this much of what a straight one does, as in EN 12056-3.
const corner_percent = 85

// A hundredth of a liter a second.
pub const centiliter: Flow = 14_400

// The ways that water gets to the ground: over the side of a gutter, off an eave that has none, or
// out of a downspout.
pub type Exit = overflow | drip | downspout(Id)

pub type Landing = drain | ground | roof(Strip)

// A downspout in its place. It hangs at `top`, and lets its water go at `mouth`.
pub data Spout {
  key id: Id,
  face: Size,
  at: Int,
  downspout: Downspout,
  top: Point,
  mouth: Point,
  landing: Landing,
}

// How far above the ground a downspout ends. A lower roof may rise as far as its own eave.
pub fn Spout.mouth_height(self, faces: [Face]) -> Int {
  :roof(strip) = @landing else return 0
  min(faces[strip.face].height_at(@mouth), faces[@face].height)
}

// The nodes after the channels are the `exits`.
pub data Wiring {
  channels: List<Channel>,
  exits: List<Exit>,
  spouts: List<Spout>,
  strip_nodes: List<List<Size>>,
  spout_nodes: Map<Id, Size>,
}

pub fn wire(house: House, gutters: [Gutter], survey: Survey) -> Wiring {
  claim are_spouts_of(result.spouts, house)

  (plan, spouts) = (house.plan, spouts_of(house))
  var wiring = number_nodes(house, gutters, spouts)
  for strip in bare_strips(house) { wiring.wire_bare_strip(strip, survey) }

  for gutter in gutters {
    for stretch in gutter.stretches {
      wiring.wire_stretch(gutter, stretch, stretch_capacity(gutter, stretch), survey)
    }
  }

  for spout in spouts {
    wiring.wire_spout(spout, plan.settings.downspout_capacity * centiliter, survey)
  }

  wiring
}

pub fn stretch_capacity(gutter: Gutter, stretch: Stretch) -> Flow {
  if stretch.outlet() is none { return 0 }
  straight = gutter.capacity * centiliter
  if gutter.turns_in(stretch) { straight * corner_percent / 100 } else { straight }
}

// The strips are all the grid steps of a stretch, in the order that its water passes them.
pub spec fn run_down(strips: [Strip], gutter: Gutter, stretch: Stretch) -> Bool {
  strips.size * 10 == stretch.length() and every order, strip in strips {
    if stretch.start.role is :outlet(_) {
      gutter.has_strip_at(strip, stretch.end.at - (order + 1) * 10)
    } else {
      gutter.has_strip_at(strip, stretch.start.at + order * 10)
    }
  }
}

pub fn strips_downstream(gutter: Gutter, stretch: Stretch) -> List<Strip> {
  claim if gutter.stretches.has(stretch) { run_down(result, gutter, stretch) }

  var strips = List<Strip>()
  for step in 0..stretch.length().ceil_div(grid) {
    strips.push(gutter.strip(stretch.start.at + step * grid))
  }

  if stretch.start.role.is_outlet() { strips.reverse() }
  strips
}

// The spout stands for this fixture, which is on the face at this position.
pub spec fn is_spout_of(spout: Spout, face: Int, fixture: Fixture) -> Bool {
  spout.face == face
    and spout.id == fixture.id
    and spout.at == fixture.at
    and fixture.part == :downspout(spout.downspout)
}

pub spec fn is_on_plan(spout: Spout, house: House) -> Bool {
  face = house.plan.faces.get(spout.face) else return false
  has_gutter_at(house, spout.face, spout.at)
    and any fixture in face.fixtures { is_spout_of(spout, spout.face, fixture) }
}

spec fn lands_as_drawn(spout: Spout, surfaces: [Surface]) -> Bool {
  opaque
  own = surfaces.get(spout.face) else return false
  (along, out) = (spout.at + spout.downspout.lead.along, spout.downspout.lead.out)
  is_at_its_end = (spout.mouth.x, spout.mouth.y) == spot(own.shape, along + 5, -out - 5)
  (spout.downspout.is_drained or is_at_its_end) and match spout.landing {
    :drain => spout.downspout.is_drained
    :ground => not spout.downspout.is_drained and falls_on(none, own, along, out, surfaces)
    :roof(strip) => not spout.downspout.is_drained and falls_on(strip, own, along, out, surfaces)
  }
}

// These are the plan's downspouts, all of them. Those of an eave whose gutter has been taken off,
// or of a part that a join took away, are kept in the plan, but do nothing.
pub spec fn are_spouts_of(spouts: [Spout], house: House) -> Bool {
  (every spout in spouts {
    is_on_plan(spout, house) and lands_as_drawn(spout, house.surfaces)
  })
    and every index, face in house.plan.faces {
      every fixture in face.fixtures {
        if has_gutter_at(house, index, fixture.at) and fixture.part is :downspout(_) {
          any spout in spouts { is_spout_of(spout, index, fixture) }
        }
      }
    }
}

pub fn spouts_of(house: House) -> List<Spout> {
  claim are_spouts_of(result, house)

  var spouts = List<Spout>()
  for index, face in house.plan.faces {
    // Each that has been found is true to the plan.
    invariant every spout in spouts {
      is_on_plan(spout, house) and lands_as_drawn(spout, house.surfaces)
    }

    for fixture in face.fixtures {
      :downspout(downspout) = fixture.part else continue
      if not house.has_gutter(index, fixture.at) { continue }
      spouts.push(spout_at(house.surfaces, index, fixture, downspout))
    }
  }

  prove are_spouts_of(spouts, house)
  spouts.sorted_by(spout => spout.downspout.number)
}

fn spout_at(surfaces: [Surface], face: Size, fixture: Fixture, downspout: Downspout) -> Spout {
  claim (result.id, result.face, result.at) == (fixture.id, face, fixture.at)
  claim result.downspout == downspout and lands_as_drawn(result, surfaces)

  (shape, at) = (surfaces[face].shape, fixture.at)
  lead = if downspout.is_drained { Lead {} } else { downspout.lead }
  mouth = mouth_of(shape, at, lead)
  landing: Landing = match strip_below(surfaces, mouth, surfaces[face].height) {
    _ if downspout.is_drained => :drain
    some(strip) => :roof(strip)
    none => :ground
  }

  Spout { id: fixture.id, face, at, downspout, top: shape.point(at), mouth, landing }
}

// Water only falls onto lower eaves, so the channels are numbered from the highest eave down. At
// one height, the valleys come first, each stretch is numbered downstream, and the downspouts come
// last.
fn number_nodes(house: House, gutters: [Gutter], spouts: [Spout]) -> Wiring {
  claim result.spouts == spouts

  (faces, bare) = (house.plan.faces, bare_strips(house))
  var strip_nodes = faces.map(face => List.filled(strip_count(face.shape), Size(0)))
  var spout_nodes = Map<Id, Size>(), count: Size = 0
  heights = Set.of(faces.map(face => face.height).sorted().reversed())
  for height in heights {
    for strip in strips_at(height, faces, bare, gutters) {
      strip_nodes[strip.face][strip.index] = count
      count += 1
    }

    for spout in spouts {
      if faces[spout.face].height != height { continue }
      spout_nodes[spout.id] = count
      count += 1
    }
  }

  Wiring {
    channels: List.filled(count, Channel { capacity: 0, next: 0, spill: 0 }),
    exits: [Exit.overflow, Exit.drip] + spouts.map(spout => Exit.downspout(spout.id)),
    spouts,
    strip_nodes,
    spout_nodes,
  }
}

// The strips that have no gutter at the bottom. Those that end in a valley come first, since its
// foot may be one of the others.
fn bare_strips(house: House) -> List<Strip> {
  var strips = List<Strip>()
  for face, surface in house.surfaces {
    for gap in surface.gaps { strips.append(strips_between(face, gap.from, gap.to)) }
  }

  for piece in house.pieces {
    if house.plan.faces[piece.face].has_gutter { continue }
    strips.append(strips_between(piece.face, piece.from, piece.to()))
  }

  strips
}

fn strips_between(face: Size, from: Int, to: Int) -> List<Strip> {
  List.filled_by((to - from) / grid, step => Strip { face, index: from / grid + step })
}

fn strips_at(height: Int, faces: [Face], bare: [Strip], gutters: [Gutter]) -> List<Strip> {
  var strips = bare.filter(strip => faces[strip.face].height == height)
  for gutter in gutters {
    if faces[gutter.eaves[0].face].height != height { continue }
    for stretch in gutter.stretches { strips.append(strips_downstream(gutter, stretch)) }
  }

  strips
}

pub fn Wiring.node_count(self) -> Size { @channels.size + @exits.size }
pub fn Wiring.node(self, strip: Strip) -> Size { @strip_nodes[strip.face][strip.index] }

pub fn Wiring.spout_node(self, id: Id) -> Size {
  @spout_nodes.get(id) else panic("every outlet has a downspout")
}

fn Wiring.exit_node(self, exit: Exit) -> Size {
  @channels.size + (@exits.find(exit) else panic("every exit is listed"))
}

// Where water goes when it falls off the edge of a strip.
fn Wiring.node_below(self, strip: Strip, exit: Exit, survey: Survey) -> Size {
  if survey.below[strip.face][strip.index] is some(lower) { @node(lower) } else { @exit_node(exit) }
}

fn Wiring.wire_bare_strip(edit self, strip: Strip, survey: Survey) {
  spill = @node_below(strip, :drip, survey)
  @channels[@node(strip)] = Channel { capacity: 0, next: spill, spill }
}

fn Wiring.wire_stretch(
  edit self,
  gutter: Gutter,
  stretch: Stretch,
  capacity: Flow,
  survey: Survey,
) {
  strips = strips_downstream(gutter, stretch)
  for index, strip in strips {
    spill = @node_below(strip, :overflow, survey)
    next = match (strips.get(index + 1), stretch.outlet()) {
      (_, none) => spill
      (some(following), _) => @node(following)
      (none, some(id)) => @spout_node(id)
    }

    @channels[@node(strip)] = Channel { capacity, next, spill }
  }
}

// A downspout that's too small backs up, and the gutter overflows above it.
fn Wiring.wire_spout(edit self, spout: Spout, capacity: Flow, survey: Survey) {
  next = if spout.landing is :roof(strip) { @node(strip) } else { @exit_node(:downspout(spout.id)) }
  spill = @node_below(Strip { face: spout.face, index: spout.at / grid }, :overflow, survey)
  @channels[@spout_node(spout.id)] = Channel { capacity, next, spill }
}

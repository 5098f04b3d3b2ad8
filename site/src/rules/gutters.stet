// Eaves that meet end to end at the same height share one gutter, which may go right round a roof.
// Where a join has cut an eave, each piece of it counts as an eave here.
//
// A place on a gutter is its distance from the left end of the first eave. The stretches of a loop
// begin at a high point and go once round, so there a place can be more than the gutter's length.
import ./capacity { gutter_capacity }
import ./catchment { Strip }
import ./fall { Mark, Role, Stretch, has_level_ends, is_on_grid, is_well_laid, lay_out }
import ./geometry { grid }
import ./house { House, Piece }
import ./plan { Capacity, Face, Fixture }
import ./shape { Shape, min_extent, spot }

// `piece` and `face` are positions in the house. It begins `from` this far along the face's eave,
// and at the place `start` on the gutter.
pub data Eave { piece: Size, face: Size, from: Size, start: Size, length: Size }

pub fn Eave.end(self) -> Int { @start + @length }

// The place on the gutter that's this far along the face's eave.
pub fn Eave.place_of(self, at: Int) -> Int { @start + at - @from }

// Whether a place along the face's eave is on it, or at one of its ends.
pub fn Eave.reaches(self, at: Int) -> Bool { @from <= at <= @from + @length }

// `corners` are the places where it turns.
pub type Gutter {
  pub readonly eaves: List<Eave>,
  pub readonly corners: List<Size>,
  pub readonly length: Size,
  pub readonly is_loop: Bool,
  pub readonly capacity: Capacity,
  pub readonly stretches: List<Stretch>,
}
  claim are_end_to_end(@eaves, @length)
  claim are_all_of(@stretches, @length) and (@is_loop or @stretches[0].start.at == 0)
  claim not @is_loop or @stretches[0].start.depth == @stretches[@stretches.size - 1].end.depth

// The eaves make up this length, with no gap or overlap, and no piece is there twice.
spec fn are_end_to_end(eaves: [Eave], length: Int) -> Bool {
  eaves.size > 0
    and eaves[0].start == 0
    and eaves[eaves.size - 1].end() == length
    and (every eave in eaves {
      eave.length >= min_extent
        and eave.from % grid == 0
        and eave.start % grid == 0
        and eave.length % grid == 0
    })
    and (every i in 1..eaves.size { eaves[i - 1].end() == eaves[i].start })
    and every later, eave in eaves {
      every earlier in 0..later {
        eaves[earlier].piece != eave.piece and eaves[earlier].end() <= eave.start
      }
    }
}

// The stretches make up this length, with no gap, overlap or step.
spec fn are_all_of(stretches: [Stretch], length: Int) -> Bool {
  stretches.size > 0
    and stretches[0].start.at < length
    and stretches[stretches.size - 1].end.at == stretches[0].start.at + length
    and (every i in 1..stretches.size { stretches[i - 1].end == stretches[i].start })
    and (every later, stretch in stretches {
      every earlier in 0..later { stretches[earlier].end.at <= stretch.start.at }
    })
    and every stretch in stretches {
      stretches[0].start.at <= stretch.start.at <= stretch.end.at <= stretches[0].start.at + length
        and stretch.start.at % grid == 0
        and stretch.end.at % grid == 0
    }
}

// The part of a stretch that's on one eave, measured along its face's eave. `start` is the place on
// the gutter where it begins.
pub data Leg { face: Size, from: Int, to: Int, start: Int }

// Each piece of an eave with a gutter is in exactly one of these, and no other is in any.
pub spec fn has_each_eave_once(gutters: [Gutter], house: House) -> Bool {
  every index in 0..house.pieces.size {
    gutters.sum(gutter => gutter.eaves.count(eave => eave.piece == index))
      == Int(is_guttered(house, index))
  }
}

fn is_guttered(house: House, piece: Size) -> Bool {
  house.plan.faces[house.pieces[piece].face].has_gutter
}

fn height_of(house: House, piece: Size) -> Int { house.plan.faces[house.pieces[piece].face].height }

fn shape_of(house: House, piece: Size) -> Shape { house.plan.faces[house.pieces[piece].face].shape }

// The eave is one of the house's pieces, at its full length.
pub spec fn is_a_piece(eave: Eave, house: House) -> Bool {
  piece = house.pieces.get(eave.piece) else return false
  eave.face == piece.face and eave.from == piece.from and eave.length == piece.length
}

// A gutter's eaves are the house's. Each begins where the last one ends, and they're all at one
// height.
pub spec fn follows_its_eaves(gutter: Gutter, house: House) -> Bool {
  (every eave in gutter.eaves { is_a_piece(eave, house) })
    and (every eave in gutter.eaves {
      height_of(house, eave.piece) == height_of(house, gutter.eaves[0].piece)
    })
    and (every i in 1..gutter.eaves.size {
      meets(house, gutter.eaves[i - 1].piece, gutter.eaves[i].piece)
    })
    and (not gutter.is_loop
      or meets(house, gutter.eaves[gutter.eaves.size - 1].piece, gutter.eaves[0].piece))
}

// One piece's right end is the next one's left end, in the plan's own coordinates.
spec fn meets(house: House, piece: Size, next: Size) -> Bool {
  spot(shape_of(house, piece), house.pieces[piece].to(), 0)
    == spot(shape_of(house, next), house.pieces[next].from, 0)
}

// Every outlet is a downspout that's drawn at that place, and every high point was drawn there too.
// No downspout or high point that's drawn on the gutter is left out.
pub spec fn follows_its_fixtures(gutter: Gutter, faces: [Face]) -> Bool {
  (every stretch in gutter.stretches {
    is_drawn(stretch.start.at, stretch.start.role, gutter.eaves, gutter.length, faces)
      and is_drawn(stretch.end.at, stretch.end.role, gutter.eaves, gutter.length, faces)
  })
    and every eave in gutter.eaves {
      eave.face < faces.size and every fixture in faces[eave.face].fixtures {
        not is_mark_on(fixture, eave) or any stretch in gutter.stretches {
          stands_for(stretch.start.at, stretch.start.role, fixture, eave, gutter.length)
            or stands_for(stretch.end.at, stretch.end.role, fixture, eave, gutter.length)
        }
      }
    }
}

spec fn is_mark_on(fixture: Fixture, eave: Eave) -> Bool {
  fixture.part is not :opening(_) and eave.from < fixture.at < eave.from + eave.length
}

spec fn is_drawn(at: Int, role: Role, eaves: [Eave], length: Int, faces: [Face]) -> Bool {
  role is :end | :midway or any eave in eaves {
    eave.face < faces.size
      and any fixture in faces[eave.face].fixtures { stands_for(at, role, fixture, eave, length) }
  }
}

// On a loop, the place may be on the second lap.
spec fn stands_for(at: Int, role: Role, fixture: Fixture, eave: Eave, length: Int) -> Bool {
  first_lap = eave.start + fixture.at - eave.from
  is_mark_on(fixture, eave)
    and (at == first_lap or at == first_lap + length)
    and match fixture.part {
      :downspout(_) => role == :outlet(fixture.id)
      :high_point => role == :high_point(fixture.id)
      :opening(_) => false
    }
}

pub fn gutters_of(house: House) -> List<Gutter> {
  claim has_each_eave_once(result, house)
  claim every gutter in result {
    follows_its_eaves(gutter, house) and follows_its_fixtures(gutter, house.plan.faces)
  }

  claim every gutter in result {
    every stretch in gutter.stretches { is_well_laid(stretch, house.plan.settings) }
  }

  joined = chains(house)
  var gutters = List<Gutter>()
  for done, chain in joined {
    invariant every index in 0..house.pieces.size {
      gutters.sum(gutter => gutter.eaves.count(eave => eave.piece == index))
        == joined[..done].sum(earlier => earlier.count(it => it == index))
    }

    gutters.push(hang(house, chain))
  }

  gutters
}

spec fn is_chain(chain: [Size], house: House) -> Bool {
  chain.size > 0
    and (every index in chain { index < house.pieces.size })
    and (every index in chain { height_of(house, index) == height_of(house, chain[0]) })
    and (every i in 1..chain.size { meets(house, chain[i - 1], chain[i]) })
    and are_distinct(chain)
}

spec fn are_distinct(indexes: [Size]) -> Bool {
  every later in 0..indexes.size {
    every earlier in 0..later { indexes[earlier] != indexes[later] }
  }
}

fn leads_into(house: House, piece: Size, next: Size) -> Bool {
  (shape, next_shape) = (shape_of(house, piece), shape_of(house, next))
  is_guttered(house, piece)
    and is_guttered(house, next)
    and height_of(house, piece) == height_of(house, next)
    and shape.point(house.pieces[piece].to()) == next_shape.point(house.pieces[next].from)
    and shape.side.out != next_shape.side.out.reversed()
}

// Every piece with a gutter is in exactly one chain. Open ends are tried first, so that a chain
// isn't begun in its middle.
fn chains(house: House) -> List<List<Size>> {
  claim every chain in result { is_chain(chain, house) }
  claim every index in 0..house.pieces.size {
    result.sum(chain => chain.count(it => it == index)) == Int(is_guttered(house, index))
  }

  indexes = List.filled_by(house.pieces.size, index => Size(index))
  var left = indexes.filter(index => is_guttered(house, index))
  prove every index in 0..house.pieces.size {
    left.count(it => it == index) == Int(is_guttered(house, index))
  }

  left.sort_by(index => indexes.any(other => leads_into(house, other, index)))

  var chains = List<List<Size>>()
  while not left.is_empty() {
    invariant are_distinct(left) and every index in left { index < house.pieces.size }
    invariant every index in 0..house.pieces.size {
      chains.sum(chain => chain.count(it => it == index)) + left.count(it => it == index)
        == Int(is_guttered(house, index))
    }

    invariant every chain in chains {
      is_chain(chain, house) and every taken in chain { not left.has(taken) }
    }

    var chain = take_chain(edit left, house)

    // Where three eaves meet, one is left with an open end, so a chain may have begun further on.
    if chains.find_where(begun => continues(chain, begun, house)) is some(at) {
      chain.append(chains.remove(at))
    }

    chains.push(chain)
  }

  chains.sorted_by(chain => chain[0])
}

fn continues(chain: [Size], next: [Size], house: House) -> Bool {
  not closes(chain, house)
    and not closes(next, house)
    and leads_into(house, chain[chain.size - 1], next[0])
}

fn closes(chain: [Size], house: House) -> Bool {
  leads_into(house, chain[chain.size - 1], chain[0])
}

// Takes the first of the pieces that are left, and all that follow on from it until they close a
// loop.
fn take_chain(edit left: List<Size>, house: House) -> List<Size> {
  proved require left.size > 0
    and are_distinct(left)
    and every index in left { index < house.pieces.size }
  claim is_chain(result, house)
  claim every index in result { (old left).has(index) and not left.has(index) }
  claim every index in left { (old left).has(index) }
  claim are_distinct(left) and every index in left { index < house.pieces.size }
  claim every index in 0..house.pieces.size {
    result.count(it => it == index) + left.count(it => it == index)
      == (old left).count(it => it == index)
  }

  var chain: List<Size> = [left.remove(0)]
  while not closes(chain, house) {
    invariant is_chain(chain, house)
    invariant are_distinct(left) and every index in left { index < house.pieces.size }
    invariant every taken in chain {
      every index in left { index != taken }
    }

    last = chain[chain.size - 1]
    next = left.find_where(index => leads_into(house, last, index)) else break
    chain.push(left.remove(next))
  }

  chain
}

fn hang(house: House, chain: [Size]) -> Gutter {
  proved require is_chain(chain, house)
  claim every index in 0..house.pieces.size {
    result.eaves.count(eave => eave.piece == index) == chain.count(it => it == index)
  }

  claim follows_its_eaves(result, house) and follows_its_fixtures(result, house.plan.faces)
  claim every stretch in result.stretches { is_well_laid(stretch, house.plan.settings) }

  is_loop = closes(chain, house)
  eaves = end_to_end(house, chain)
  length: Size = eaves[eaves.size - 1].end()
  var corners = List<Size>()
  for order, eave in eaves {
    previous = shape_of(house, chain[(order - 1).floor_mod(chain.size)])
    if (order > 0 or is_loop) and previous.side != shape_of(house, eave.piece).side {
      corners.push(eave.start)
    }
  }

  Gutter {
    eaves,
    corners,
    length,
    is_loop,
    capacity: gutter_capacity(house, chain),
    stretches: lay_out(marks_along(house.plan.faces, eaves, length, is_loop), house.plan.settings),
  }
}

fn end_to_end(house: House, chain: [Size]) -> List<Eave> {
  proved require is_chain(chain, house)
  claim result.size == chain.size and are_end_to_end(result, result[result.size - 1].end())
  claim every order, eave in result { eave.piece == chain[order] and is_a_piece(eave, house) }

  var eaves = List<Eave>(), start: Size = 0
  for order, piece in chain {
    invariant eaves.size == order
      and if order == 0 { start == 0 } else { are_end_to_end(eaves, start) }
    invariant every i, eave in eaves { eave.piece == chain[i] and is_a_piece(eave, house) }

    Piece { face, from, length } = house.pieces[piece]
    eaves.push(Eave { piece, face, from, start, length })
    start += length
  }

  eaves
}

// The marks go along the whole length once, from the first to the last.
spec fn spans(marks: [Mark], length: Int) -> Bool {
  marks.size >= 2
    and is_on_grid(marks)
    and marks[0].at < length
    and marks[marks.size - 1].at == marks[0].at + length
}

fn marks_along(faces: [Face], eaves: [Eave], length: Size, is_loop: Bool) -> List<Mark> {
  proved require are_end_to_end(eaves, length)
  proved require every eave in eaves { eave.face < faces.size }

  claim spans(result, length) and (is_loop or result[0].at == 0)
  claim not is_loop or has_level_ends(result)
  claim every mark in result { is_drawn(mark.at, mark.role, eaves, length, faces) }
  claim every eave in eaves {
    every fixture in faces[eave.face].fixtures {
      not is_mark_on(fixture, eave)
        or any mark in result { stands_for(mark.at, mark.role, fixture, eave, length) }
    }
  }

  placed = eaves.flat_map(eave => marks_on(faces[eave.face], eave)).sorted_by(mark => mark.at)

  // Until a loop is cut, every mark is on the first lap.
  prove every mark in placed { is_drawn(mark.at, mark.role, eaves, 0, faces) }
  if is_loop and not placed.is_empty() {
    cut_loop(placed, length)
  } else {
    [Mark { at: 0, role: :end }] + placed + [Mark { at: length, role: :end }]
  }
}

fn marks_on(face: Face, eave: Eave) -> List<Mark> {
  claim every mark in result {
    any fixture in face.fixtures { stands_for(mark.at, mark.role, fixture, eave, 0) }
  }

  claim every fixture in face.fixtures {
    not is_mark_on(fixture, eave)
      or any mark in result { stands_for(mark.at, mark.role, fixture, eave, 0) }
  }

  face.fixtures.filter_map(fixture => {
    if not (eave.from < fixture.at < eave.from + eave.length) { return none }
    role: Role = match fixture.part {
      :downspout(_) => :outlet(fixture.id)
      :high_point => :high_point(fixture.id)
      :opening(_) => return none
    }

    Mark { at: eave.place_of(fixture.at), role }
  })
}

spec fn is_lap_of(mark: Mark, given: Mark, length: Int) -> Bool {
  mark.role == given.role and (mark.at == given.at or mark.at == given.at + length)
}

// No water crosses a high point, so a loop can be cut there and laid out as a line.
fn cut_loop(marks: [Mark], length: Size) -> List<Mark> {
  proved require marks.size > 0 and is_on_grid(marks) and length % grid == 0
  proved require every mark in marks { mark.at < length and mark.role is not :end }
  claim spans(result, length) and has_level_ends(result)
  claim every mark in result {
    mark.role is :midway or any given in marks { is_lap_of(mark, given, length) }
  }

  claim every given in marks {
    any mark in result { is_lap_of(mark, given, length) }
  }

  second_lap = marks.map(mark => Mark { ..mark, at: mark.at + length })
  if marks.find_where(mark => not mark.role.is_outlet()) is some(cut) {
    return marks[cut..] + second_lap[..cut + 1]
  }

  last = marks[marks.size - 1].at
  at = (last + (second_lap[0].at - last) / (2 * grid) * grid) % length
  outlets = if at < marks[0].at { marks } else { second_lap[..] }
  [Mark { at, role: :midway }] + outlets + [Mark { at: at + length, role: :midway }]
}

pub fn Gutter.is_on(self, face: Size) -> Bool { @eaves.any(eave => eave.face == face) }

// Whether it has the grid step that begins this far along a face's eave.
pub fn Gutter.is_at(self, face: Size, at: Int) -> Bool {
  @eaves.any(eave => eave.face == face and eave.from <= at < eave.from + eave.length)
}

// The eave that a place is on, and how far it is from that one's own left end. A corner belongs to
// the eave that it begins.
pub fn Gutter.locate(self, place: Size) -> (Eave, Size) {
  at = if @is_loop { place % @length } else { place }
  eave = @eaves.last_where(eave => eave.start <= at) else panic("the first eave starts at 0")
  (eave, at - eave.start)
}

pub spec fn Gutter.has_strip_at(self, strip: Strip, place: Int) -> Bool {
  any eave in @eaves {
    first_lap = eave.start + strip.index * 10 - eave.from
    eave.face == strip.face
      and eave.from <= strip.index * 10 < eave.from + eave.length
      and (place == first_lap or place == first_lap + @length)
  }
}

// The strip of roof that drains into the grid step that begins at a place.
pub fn Gutter.strip(self, place: Size) -> Strip {
  claim if place % 10 == 0 and place < @stretches[0].start.at + @length {
    @has_strip_at(result, place)
  }

  (eave, at) = @locate(place)
  Strip { face: eave.face, index: (eave.from + at) / grid }
}

pub fn Gutter.legs(self, stretch: Stretch) -> List<Leg> {
  var legs = List<Leg>(), start = stretch.start.at
  while start < stretch.end.at {
    (eave, from) = @locate(start)
    to = min(eave.length, from + stretch.end.at - start)
    legs.push(Leg { face: eave.face, from: eave.from + from, to: eave.from + to, start })
    start += to - from
  }

  legs
}

pub fn Gutter.turns_in(self, stretch: Stretch) -> Bool {
  @corners.any(corner => {
    [corner, corner + @length].any(place => stretch.start.at < place < stretch.end.at)
  })
}

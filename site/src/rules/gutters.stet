// Eaves that meet end to end at the same height share one gutter, which may go right round a roof.
//
// A place on a gutter is its distance from the left end of the first eave. The stretches of a loop
// begin at a high point and go once round, so there a place can be more than the gutter's length.
import ./catchment { Strip }
import ./fall { Mark, Role, Stretch, has_level_ends, is_on_grid, is_well_laid, lay_out }
import ./geometry { grid }
import ./plan { Face, Fixture, Plan, Settings }
import ./shape { Shape, min_extent }

// `face` is a position in the plan, and `start` is the place on the gutter where its eave begins.
pub data Eave { face: Size, start: Size, length: Size }

pub fn Eave.end(self) -> Int { @start + @length }

// `corners` are the places where it turns.
pub type Gutter {
  pub readonly eaves: List<Eave>,
  pub readonly corners: List<Size>,
  pub readonly length: Size,
  pub readonly is_loop: Bool,
  pub readonly stretches: List<Stretch>,
}
  claim are_end_to_end(@eaves, @length)
  claim are_all_of(@stretches, @length) and (@is_loop or @stretches[0].start.at == 0)
  claim not @is_loop or @stretches[0].start.depth == @stretches[@stretches.size - 1].end.depth

// The eaves make up this length, with no gap or overlap, and no face is there twice.
spec fn are_end_to_end(eaves: [Eave], length: Int) -> Bool {
  eaves.size > 0
    and eaves[0].start == 0
    and eaves[eaves.size - 1].end() == length
    and (every eave in eaves {
      eave.length >= min_extent and eave.start % grid == 0 and eave.length % grid == 0
    })
    and (every i in 1..eaves.size { eaves[i - 1].end() == eaves[i].start })
    and every later, eave in eaves {
      every earlier in 0..later {
        eaves[earlier].face != eave.face and eaves[earlier].end() <= eave.start
      }
    }
}

// The stretches make up this length, with no gap, overlap or step.
spec fn are_all_of(stretches: [Stretch], length: Int) -> Bool {
  stretches.size > 0
    and stretches[0].start.at < length
    and stretches[stretches.size - 1].end.at == stretches[0].start.at + length
    and (every i in 1..stretches.size { stretches[i - 1].end == stretches[i].start })
    and (every later, stretch in stretches {
      every earlier in 0..later { stretches[earlier].end.at <= stretch.start.at }
    })
    and every stretch in stretches {
      stretches[0].start.at <= stretch.start.at <= stretch.end.at <= stretches[0].start.at + length
        and stretch.start.at % grid == 0
        and stretch.end.at % grid == 0
    }
}

// The part of a stretch that's on one eave, measured along that eave. `start` is the place on the
// gutter where it begins.
pub data Leg { face: Size, from: Int, to: Int, start: Int }

// Each eave with a gutter is in exactly one of these, and no other eave is in any.
pub spec fn has_each_eave_once(gutters: [Gutter], faces: [Face]) -> Bool {
  every index, face in faces {
    gutters.sum(gutter => gutter.eaves.count(eave => eave.face == index)) == Int(face.has_gutter)
  }
}

// A gutter's eaves are the plan's, at their full length. Each begins where the last one ends, and
// they're all at one height.
pub spec fn follows_its_eaves(gutter: Gutter, faces: [Face]) -> Bool {
  (every eave in gutter.eaves {
    eave.face < faces.size and eave.length == faces[eave.face].shape.length
  })
    and (every eave in gutter.eaves {
      faces[eave.face].height == faces[gutter.eaves[0].face].height
    })
    and (every i in 1..gutter.eaves.size {
      meets(faces[gutter.eaves[i - 1].face].shape, faces[gutter.eaves[i].face].shape)
    })
    and (not gutter.is_loop
      or meets(
        faces[gutter.eaves[gutter.eaves.size - 1].face].shape,
        faces[gutter.eaves[0].face].shape,
      ))
}

// One eave's right end is the next one's left end, in the plan's own coordinates.
spec fn meets(shape: Shape, next: Shape) -> Bool {
  (next.x, next.y) == match shape.side {
    :north => (shape.x - shape.length, Int(shape.y))
    :south => (shape.x + shape.length, Int(shape.y))
    :east => (Int(shape.x), shape.y - shape.length)
    :west => (Int(shape.x), shape.y + shape.length)
  }
}

// Every outlet is a downspout that's drawn at that place, and every high point was drawn there too.
// No downspout or high point that's drawn on the gutter is left out.
pub spec fn follows_its_fixtures(gutter: Gutter, faces: [Face]) -> Bool {
  (every stretch in gutter.stretches {
    is_drawn(stretch.start.at, stretch.start.role, gutter.eaves, gutter.length, faces)
      and is_drawn(stretch.end.at, stretch.end.role, gutter.eaves, gutter.length, faces)
  })
    and every eave in gutter.eaves {
      eave.face < faces.size and every fixture in faces[eave.face].fixtures {
        fixture.part is :opening(_) or any stretch in gutter.stretches {
          stands_for(stretch.start.at, stretch.start.role, fixture, eave, gutter.length)
            or stands_for(stretch.end.at, stretch.end.role, fixture, eave, gutter.length)
        }
      }
    }
}

spec fn is_drawn(at: Int, role: Role, eaves: [Eave], length: Int, faces: [Face]) -> Bool {
  role is :end | :midway or any eave in eaves {
    eave.face < faces.size
      and any fixture in faces[eave.face].fixtures { stands_for(at, role, fixture, eave, length) }
  }
}

// On a loop, the place may be on the second lap.
spec fn stands_for(at: Int, role: Role, fixture: Fixture, eave: Eave, length: Int) -> Bool {
  (at == eave.start + fixture.at or at == eave.start + fixture.at + length) and match fixture.part {
    :downspout(_) => role == :outlet(fixture.id)
    :high_point => role == :high_point(fixture.id)
    :opening(_) => false
  }
}

pub fn gutters_of(plan: Plan) -> List<Gutter> {
  claim has_each_eave_once(result, plan.faces)
  claim every gutter in result {
    follows_its_eaves(gutter, plan.faces) and follows_its_fixtures(gutter, plan.faces)
  }

  claim every gutter in result {
    every stretch in gutter.stretches { is_well_laid(stretch, plan.settings) }
  }

  joined = chains(plan.faces)
  var gutters = List<Gutter>()
  for done, chain in joined {
    invariant every index in 0..plan.faces.size {
      gutters.sum(gutter => gutter.eaves.count(eave => eave.face == index))
        == joined[..done].sum(earlier => earlier.count(it => it == index))
    }

    gutters.push(hang(plan.faces, chain, plan.settings))
  }

  gutters
}

spec fn is_chain(chain: [Size], faces: [Face]) -> Bool {
  chain.size > 0
    and (every index in chain { index < faces.size })
    and (every index in chain { faces[index].height == faces[chain[0]].height })
    and (every i in 1..chain.size { meets(faces[chain[i - 1]].shape, faces[chain[i]].shape) })
    and are_distinct(chain)
}

spec fn are_distinct(indexes: [Size]) -> Bool {
  every later in 0..indexes.size {
    every earlier in 0..later { indexes[earlier] != indexes[later] }
  }
}

fn leads_into(face: Face, next: Face) -> Bool {
  face.has_gutter
    and next.has_gutter
    and face.height == next.height
    and face.shape.point(face.shape.length) == next.shape.point(0)
    and face.shape.side.out != next.shape.side.out.reversed()
}

// Every face with a gutter is in exactly one chain. Open ends are tried first, so that a chain
// isn't begun in its middle.
fn chains(faces: [Face]) -> List<List<Size>> {
  claim every chain in result { is_chain(chain, faces) }
  claim every index, face in faces {
    result.sum(chain => chain.count(it => it == index)) == Int(face.has_gutter)
  }

  indexes = List.filled_by(faces.size, index => Size(index))
  var left = indexes.filter(index => faces[index].has_gutter)
  prove every index, face in faces { left.count(it => it == index) == Int(face.has_gutter) }

  left.sort_by(index => faces.any(other => leads_into(other, faces[index])))

  var chains = List<List<Size>>()
  while not left.is_empty() {
    invariant are_distinct(left) and every index in left { index < faces.size }
    invariant every index, face in faces {
      chains.sum(chain => chain.count(it => it == index)) + left.count(it => it == index)
        == Int(face.has_gutter)
    }

    invariant every chain in chains {
      is_chain(chain, faces) and every taken in chain { not left.has(taken) }
    }

    var chain = take_chain(edit left, faces)

    // Where three eaves meet, one is left with an open end, so a chain may have begun further on.
    if chains.find_where(begun => continues(chain, begun, faces)) is some(at) {
      chain.append(chains.remove(at))
    }

    chains.push(chain)
  }

  chains.sorted_by(chain => chain[0])
}

fn continues(chain: [Size], next: [Size], faces: [Face]) -> Bool {
  not closes(chain, faces)
    and not closes(next, faces)
    and leads_into(faces[chain[chain.size - 1]], faces[next[0]])
}

fn closes(chain: [Size], faces: [Face]) -> Bool {
  leads_into(faces[chain[chain.size - 1]], faces[chain[0]])
}

// Takes the first of the faces that are left, and all that follow on from it until they close a
// loop.
fn take_chain(edit left: List<Size>, faces: [Face]) -> List<Size> {
  proved require left.size > 0 and are_distinct(left) and every index in left { index < faces.size }
  claim is_chain(result, faces)
  claim every index in result { (old left).has(index) and not left.has(index) }
  claim every index in left { (old left).has(index) }
  claim are_distinct(left) and every index in left { index < faces.size }
  claim every index in 0..faces.size {
    result.count(it => it == index) + left.count(it => it == index)
      == (old left).count(it => it == index)
  }

  var chain: List<Size> = [left.remove(0)]
  while not closes(chain, faces) {
    invariant is_chain(chain, faces)
    invariant are_distinct(left) and every index in left { index < faces.size }
    invariant every taken in chain {
      every index in left { index != taken }
    }

    last = faces[chain[chain.size - 1]]
    next = left.find_where(index => leads_into(last, faces[index])) else break
    chain.push(left.remove(next))
  }

  chain
}

fn hang(faces: [Face], chain: [Size], settings: Settings) -> Gutter {
  proved require is_chain(chain, faces)
  claim every index in 0..faces.size {
    result.eaves.count(eave => eave.face == index) == chain.count(it => it == index)
  }

  claim follows_its_eaves(result, faces) and follows_its_fixtures(result, faces)
  claim every stretch in result.stretches { is_well_laid(stretch, settings) }

  is_loop = closes(chain, faces)
  eaves = end_to_end(faces, chain)
  length: Size = eaves[eaves.size - 1].end()
  var corners = List<Size>()
  for order, eave in eaves {
    previous = faces[chain[(order - 1).floor_mod(chain.size)]].shape
    if (order > 0 or is_loop) and previous.side != faces[eave.face].shape.side {
      corners.push(eave.start)
    }
  }

  Gutter {
    eaves,
    corners,
    length,
    is_loop,
    stretches: lay_out(marks_along(faces, eaves, length, is_loop), settings),
  }
}

fn end_to_end(faces: [Face], chain: [Size]) -> List<Eave> {
  proved require is_chain(chain, faces)
  claim result.size == chain.size and are_end_to_end(result, result[result.size - 1].end())
  claim every order, eave in result {
    eave.face == chain[order] and eave.length == faces[eave.face].shape.length
  }

  var eaves = List<Eave>(), start: Size = 0
  for order, face in chain {
    invariant eaves.size == order
      and if order == 0 { start == 0 } else { are_end_to_end(eaves, start) }
    invariant every i, eave in eaves {
      eave.face == chain[i] and eave.length == faces[eave.face].shape.length
    }

    eaves.push(Eave { face, start, length: faces[face].shape.length })
    start += faces[face].shape.length
  }

  eaves
}

// The marks go along the whole length once, from the first to the last.
spec fn spans(marks: [Mark], length: Int) -> Bool {
  marks.size >= 2
    and is_on_grid(marks)
    and marks[0].at < length
    and marks[marks.size - 1].at == marks[0].at + length
}

fn marks_along(faces: [Face], eaves: [Eave], length: Size, is_loop: Bool) -> List<Mark> {
  proved require are_end_to_end(eaves, length)
  proved require every eave in eaves {
    eave.face < faces.size and eave.length == faces[eave.face].shape.length
  }

  claim spans(result, length) and (is_loop or result[0].at == 0)
  claim not is_loop or has_level_ends(result)
  claim every mark in result { is_drawn(mark.at, mark.role, eaves, length, faces) }
  claim every eave in eaves {
    every fixture in faces[eave.face].fixtures {
      fixture.part is :opening(_)
        or any mark in result { stands_for(mark.at, mark.role, fixture, eave, length) }
    }
  }

  placed = eaves.flat_map(eave => marks_on(faces[eave.face], eave)).sorted_by(mark => mark.at)
  prove every mark in placed { is_drawn(mark.at, mark.role, eaves, 0, faces) }
  if is_loop and not placed.is_empty() {
    cut_loop(placed, length)
  } else {
    [Mark { at: 0, role: :end }] + placed + [Mark { at: length, role: :end }]
  }
}

fn marks_on(face: Face, eave: Eave) -> List<Mark> {
  claim every mark in result {
    any fixture in face.fixtures { stands_for(mark.at, mark.role, fixture, eave, 0) }
  }

  claim every fixture in face.fixtures {
    fixture.part is :opening(_)
      or any mark in result { stands_for(mark.at, mark.role, fixture, eave, 0) }
  }

  face.fixtures.filter_map(fixture => {
    role: Role = match fixture.part {
      :downspout(_) => :outlet(fixture.id)
      :high_point => :high_point(fixture.id)
      :opening(_) => return none
    }

    Mark { at: eave.start + fixture.at, role }
  })
}

spec fn is_lap_of(mark: Mark, given: Mark, length: Int) -> Bool {
  mark.role == given.role and (mark.at == given.at or mark.at == given.at + length)
}

// No water crosses a high point, so a loop can be cut there and laid out as a line.
fn cut_loop(marks: [Mark], length: Size) -> List<Mark> {
  proved require marks.size > 0 and is_on_grid(marks) and length % grid == 0
  proved require every mark in marks { mark.at < length and mark.role is not :end }
  claim spans(result, length) and has_level_ends(result)
  claim every mark in result {
    mark.role is :midway or any given in marks { is_lap_of(mark, given, length) }
  }

  claim every given in marks {
    any mark in result { is_lap_of(mark, given, length) }
  }

  second_lap = marks.map(mark => Mark { ..mark, at: mark.at + length })
  if marks.find_where(mark => not mark.role.is_outlet()) is some(cut) {
    return marks[cut..] + second_lap[..cut + 1]
  }

  last = marks[marks.size - 1].at
  at = (last + (second_lap[0].at - last) / (2 * grid) * grid) % length
  outlets = if at < marks[0].at { marks } else { second_lap[..] }
  [Mark { at, role: :midway }] + outlets + [Mark { at: at + length, role: :midway }]
}

pub fn Gutter.is_on(self, face: Size) -> Bool { @eaves.any(eave => eave.face == face) }

// The eave that a place is on, and how far along it. A corner belongs to the eave that it begins.
pub fn Gutter.locate(self, place: Size) -> (Eave, Size) {
  at = if @is_loop { place % @length } else { place }
  eave = @eaves.last_where(eave => eave.start <= at) else panic("the first eave starts at 0")
  (eave, at - eave.start)
}

pub spec fn Gutter.has_strip_at(self, strip: Strip, place: Int) -> Bool {
  any eave in @eaves {
    first_lap = eave.start + strip.index * 10
    eave.face == strip.face
      and strip.index * 10 < eave.length
      and (place == first_lap or place == first_lap + @length)
  }
}

// The strip of roof that drains into the grid step that begins at a place.
pub fn Gutter.strip(self, place: Size) -> Strip {
  claim if place % 10 == 0 and place < @stretches[0].start.at + @length {
    @has_strip_at(result, place)
  }

  (eave, at) = @locate(place)
  Strip { face: eave.face, index: at / grid }
}

pub fn Gutter.legs(self, stretch: Stretch) -> List<Leg> {
  var legs = List<Leg>(), start = stretch.start.at
  while start < stretch.end.at {
    (eave, from) = @locate(start)
    to = min(eave.length, from + stretch.end.at - start)
    legs.push(Leg { face: eave.face, from, to, start })
    start += to - from
  }

  legs
}

pub fn Gutter.turns_in(self, stretch: Stretch) -> Bool {
  @corners.any(corner => {
    [corner, corner + @length].any(place => stretch.start.at < place < stretch.end.at)
  })
}

// A gutter is as good as its smallest part.
pub fn Gutter.capacity(self, faces: [Face]) -> Int {
  @eaves.map(eave => faces[eave.face].capacity).min() else panic("a gutter has an eave")
}

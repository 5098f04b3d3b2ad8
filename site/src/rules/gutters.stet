// Eaves that meet end to end at the same height share one gutter, which may go right round a roof.
//
// A place on a gutter is its distance from the left end of the first eave. The stretches of a loop
// begin at a high point and go once round, so there a place can be more than the gutter's length.
import ./catchment { Strip }
import ./fall { Mark, Role, Stretch, lay_out, slopes_or_is_flagged }
import ./geometry { grid }
import ./plan { Face, Plan, Settings }

// `face` is a position in the plan, and `start` is the place on the gutter where its eave begins.
pub data Eave { face: Size, start: Size, length: Size }

// `corners` are the places where it turns.
pub data Gutter {
  eaves: List<Eave>,
  corners: List<Size>,
  length: Size,
  is_loop: Bool,
  stretches: List<Stretch>,
}

// The part of a stretch that's on one eave, measured along that eave. `start` is the place on the
// gutter where it begins.
pub data Piece { face: Size, from: Int, to: Int, start: Int }

pub fn gutters_of(plan: Plan) -> List<Gutter> {
  claim every gutter in result {
    every stretch in gutter.stretches { slopes_or_is_flagged(stretch, plan.settings) }
  }

  chains(plan.faces).map(chain => hang(plan.faces, chain, plan.settings))
}

fn leads_into(face: Face, next: Face) -> Bool {
  face.has_gutter
    and next.has_gutter
    and face.height == next.height
    and face.shape.point(face.shape.length) == next.shape.point(0)
    and face.shape.side.out != next.shape.side.out.reversed()
}

// Every face with a gutter is in exactly one chain. Open ends are tried first, so that a chain
// isn't begun in its middle.
fn chains(faces: [Face]) -> List<List<Size>> {
  indexes = List.filled_by(faces.size, index => Size(index))
  var left = indexes.filter(index => faces[index].has_gutter)
  left.sort_by(index => faces.any(other => leads_into(other, faces[index])))

  var chains = List<List<Size>>()
  while not left.is_empty() {
    var chain: List<Size> = [left.remove(0)]
    loop {
      last = faces[chain[chain.size - 1]]
      next = left.find_where(index => leads_into(last, faces[index])) else break
      chain.push(left.remove(next))
    }

    chains.push(chain)
  }

  chains.sorted_by(chain => chain[0])
}

fn hang(faces: [Face], chain: [Size], settings: Settings) -> Gutter {
  is_loop = leads_into(faces[chain[chain.size - 1]], faces[chain[0]])
  var eaves = List<Eave>(), corners = List<Size>(), length: Size = 0
  for order, index in chain {
    shape = faces[index].shape
    previous = faces[chain[(order - 1).floor_mod(chain.size)]].shape
    if (order > 0 or is_loop) and previous.side != shape.side { corners.push(length) }
    eaves.push(Eave { face: index, start: length, length: shape.length })
    length += shape.length
  }

  placed = eaves.flat_map(eave => marks_on(faces[eave.face], eave)).sorted_by(mark => mark.at)
  marks = if is_loop and not placed.is_empty() {
    cut_loop(placed, length)
  } else {
    [Mark { at: 0, role: :end }] + placed + [Mark { at: length, role: :end }]
  }

  Gutter { eaves, corners, length, is_loop, stretches: lay_out(marks, settings) }
}

fn marks_on(face: Face, eave: Eave) -> List<Mark> {
  face.fixtures.filter_map(fixture => {
    role: Role = match fixture.part {
      :downspout(_) => :outlet(fixture.id)
      :high_point => :high_point(fixture.id)
      :opening(_) => return none
    }

    Mark { at: eave.start + fixture.at, role }
  })
}

// No water crosses a high point, so a loop can be cut there and laid out as a line.
fn cut_loop(marks: [Mark], length: Size) -> List<Mark> {
  second_lap = marks.map(mark => Mark { ..mark, at: mark.at + length })
  if marks.find_where(mark => not mark.role.is_outlet()) is some(cut) {
    return marks[cut..] + second_lap[..cut + 1]
  }

  last = marks[marks.size - 1].at
  at = (last + (second_lap[0].at - last) / (2 * grid) * grid) % length
  outlets = if at < marks[0].at { marks } else { second_lap[..] }
  [Mark { at, role: :midway }] + outlets + [Mark { at: at + length, role: :midway }]
}

pub fn Gutter.is_on(self, face: Size) -> Bool { @eaves.any(eave => eave.face == face) }

// The eave that a place is on, and how far along it. A corner belongs to the eave that it begins.
pub fn Gutter.locate(self, place: Size) -> (Eave, Size) {
  at = if @is_loop { place % @length } else { place }
  eave = @eaves.last_where(eave => eave.start <= at) else panic("the first eave starts at 0")
  (eave, at - eave.start)
}

// The strip of roof that drains into the grid step that begins at a place.
pub fn Gutter.strip(self, place: Size) -> Strip {
  (eave, at) = @locate(place)
  Strip { face: eave.face, index: at / grid }
}

pub fn Gutter.pieces(self, stretch: Stretch) -> List<Piece> {
  var pieces = List<Piece>(), start = stretch.start.at
  while start < stretch.end.at {
    (eave, from) = @locate(start)
    to = min(eave.length, from + stretch.end.at - start)
    pieces.push(Piece { face: eave.face, from, to, start })
    start += to - from
  }

  pieces
}

pub fn Gutter.turns_in(self, stretch: Stretch) -> Bool {
  @corners.any(corner => {
    [corner, corner + @length].any(place => stretch.start.at < place < stretch.end.at)
  })
}

// A gutter is as good as its smallest part.
pub fn Gutter.capacity(self, faces: [Face]) -> Int {
  @eaves.map(eave => faces[eave.face].capacity).min() else panic("a gutter has an eave")
}

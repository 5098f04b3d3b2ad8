// What a gutter holds. The whole rule is here.
//
// A plan saves a capacity for each face, and for each piece of its eave if wings cut that into
// pieces which differ. A piece holds its own, or else its face's. A gutter holds the least of its
// pieces, and a face's field shows the least of its gutters.
//
// An entry on a face sets each whole gutter that the face is on, and no other. Roofs may part and
// join again, so it also replaces any saved capacity that would otherwise come back then.
import ./gutters { Gutter, gutters_of }
import ./house { House, Piece }
import ./plan { Capacity, Face, Id, PieceCapacity, Plan }

// It goes by the nearest side of a wing that has a capacity, so a piece that a new wing cuts in two
// keeps its own on both halves.
pub fn piece_capacity(house: House, piece: Piece) -> Capacity {
  face = house.plan.faces[piece.face]
  entered = sides_facing(house, piece).sorted().filter_map(((_, side)) => {
    face.piece_capacities.first_where(it => it.beside == side)?.capacity
  })

  entered.first() else face.capacity
}

// For the gutter that's made of the pieces at these positions in the house.
pub fn gutter_capacity(house: House, pieces: [Size]) -> Capacity {
  pieces.map(it => piece_capacity(house, house.pieces[it])).min() else panic("a gutter has a piece")
}

// For a face that's on these gutters. It has none to show if it's on no gutter.
pub fn shown_capacity(gutters: [Gutter]) -> Capacity? { gutters.map(it => it.capacity).min() }

// A capacity that's entered for some gutters, which are on these `pieces` of these `faces`.
data Entry { capacity: Capacity, pieces: List<Piece>, faces: List<Face> }

pub fn set_capacity(edit plan: Plan, id: Id, capacity: Capacity) {
  own = plan.faces.find_where(face => face.id == id) else return
  house = House(plan)
  eaves = gutters_of(house).filter(it => it.is_on(own)).flat_map(it => it.eaves)
  entry = Entry {
    capacity,
    pieces: eaves.map(eave => house.pieces[eave.piece]),
    faces: eaves.map(eave => house.plan.faces[eave.face]),
  }

  for index, edit face in plan.faces {
    match entry.link_to(house, index) {
      :now => entry.set_pieces(edit face, house, index)
      :once_parted => face.capacity = capacity
      :once_rejoined(sides) => for edit saved in face.piece_capacities {
        if sides.has(saved.beside) { saved.capacity = capacity }
      }
    }
  }
}

// When a face is on an entry's gutters.
type Link =
  | now
  // A join has taken all of its eave, which would otherwise meet them at a corner of its roof.
  | once_parted
  // It's not, unless it's joined by a wing with one of these sides, which are on them.
  | once_rejoined(sides: List<Id>)

fn Entry.link_to(self, house: House, face: Size) -> Link {
  pieces = house.pieces_of(face)
  if pieces.any(piece => @pieces.has(piece)) { return :now }
  if pieces.is_empty() and @faces.any(it => share_a_corner(it, house.plan.faces[face])) {
    return :once_parted
  }

  joined = pieces.flat_map(piece => sides_meeting(house, piece))
  :once_rejoined(@faces.map(side => side.id).filter(side => not joined.has(side)))
}

// Saves what each piece of a face's eave holds after the entry. The face's own capacity is what the
// whole eave has once its wings part, so that stays while any piece has it, and is otherwise the
// smallest.
fn Entry.set_pieces(self, edit face: Face, house: House, index: Size) {
  pieces = house.pieces_of(index)
  capacities = pieces.map(it => if @pieces.has(it) { @capacity } else { piece_capacity(house, it) })
  if not capacities.has(face.capacity) {
    face.capacity = capacities.min() else panic("it has a piece")
  }

  face.piece_capacities = []
  if capacities.all(it => it == face.capacity) { return }
  for order, piece in pieces {
    for beside in sides_meeting(house, piece) {
      face.piece_capacities.push(PieceCapacity { beside, capacity: capacities[order] })
    }
  }
}

// For when a face is deleted. Its id will be used again, and a new wing mustn't get its capacities.
pub fn forget_capacities_beside(edit plan: Plan, side: Id) {
  for edit face in plan.faces { face.piece_capacities.retain(it => it.beside != side) }
}

fn share_a_corner(one: Face, other: Face) -> Bool {
  one.group == other.group
    and (one.shape.point(one.shape.length) == other.shape.point(0)
      or one.shape.point(0) == other.shape.point(other.shape.length))
}

// The sides of the wings on a piece's eave that face toward it, each as its distance and its id.
fn sides_facing(house: House, piece: Piece) -> List<(Int, Id)> {
  house.joins.filter(join => join.face == piece.face).map(join => {
    if piece.to() <= join.from {
      (join.from - piece.to(), house.plan.faces[join.left.face].id)
    } else {
      (piece.from - join.to, house.plan.faces[join.right.face].id)
    }
  })
}

fn sides_meeting(house: House, piece: Piece) -> List<Id> {
  sides_facing(house, piece).filter(((distance, _)) => distance == 0).map(((_, side)) => side)
}

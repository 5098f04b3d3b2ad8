// Changes to a face that reach its neighbors too.
import ./gutters { gutters_of }
import ./house { House, Piece }
import ./plan { Capacity, Degrees, Face, Height, Id, PieceCapacity, Plan }

pub fn change_face(edit plan: Plan, id: Id, make_change: fn(edit Face)) {
  for edit face in plan.faces {
    if face.id == id { make_change(edit face) }
  }
}

// A roof's faces keep one height and one pitch, or their gutter would come apart at the corners.
pub fn set_profile(edit plan: Plan, id: Id, height: Height, pitch: Degrees) {
  group = plan.face(id)?.group else return
  for edit face in plan.faces {
    if face.group != group { continue }
    face.height = height
    face.pitch = pitch
  }
}

// Sets the capacity of each whole gutter that this face's eave is part of, and of no other.
pub fn set_capacity(edit plan: Plan, id: Id, capacity: Capacity) {
  own = plan.faces.find_where(face => face.id == id) else return
  house = House(plan)
  eaves = gutters_of(house).filter(it => it.is_on(own)).flat_map(it => it.eaves)
  chosen = eaves.map(eave => house.pieces[eave.piece])
  faces = eaves.map(eave => house.plan.faces[eave.face])
  for index, edit face in plan.faces {
    pieces = house.pieces_of(index)
    if pieces.any(piece => chosen.has(piece)) {
      set_pieces(edit face, house, pieces.map(piece => {
        (piece, if chosen.has(piece) { capacity } else { house.capacity(piece) })
      }))
    } else if pieces.is_empty() and faces.any(it => share_a_corner(it, face)) {
      // A hip end whose eave a join took away is part of this gutter again once the roofs part.
      face.capacity = capacity
    } else {
      // And a wing that has parted from this face brings its gutter along if it joins it again.
      joined = pieces.flat_map(piece => sides_meeting(house, piece))
      for edit kept in face.piece_capacities {
        if faces.any(it => it.id == kept.beside) and not joined.has(kept.beside) {
          kept.capacity = capacity
        }
      }
    }
  }
}

fn share_a_corner(one: Face, other: Face) -> Bool {
  one.group == other.group
    and (one.shape.point(one.shape.length) == other.shape.point(0)
      or one.shape.point(0) == other.shape.point(other.shape.length))
}

// Gives each piece of a face's eave its capacity. The face's own is what the whole eave has once
// its wings part, so that can only stay while some piece still has it.
fn set_pieces(edit face: Face, house: House, pieces: [(Piece, Capacity)]) {
  capacities = pieces.map(it => it.1)
  if not capacities.has(face.capacity) {
    face.capacity = capacities.min() else panic("it has a piece")
  }

  face.piece_capacities = []
  if capacities.all(it => it == face.capacity) { return }
  for (piece, capacity) in pieces {
    for beside in sides_meeting(house, piece) {
      face.piece_capacities.push(PieceCapacity { beside, capacity })
    }
  }
}

fn sides_meeting(house: House, piece: Piece) -> List<Id> {
  house.sides_facing(piece).filter(((distance, _)) => distance == 0).map(((_, side)) => side)
}

pub fn rename(edit plan: Plan, id: Id, name: Str) {
  if name.is_blank() { return }
  change_face(edit plan, id, face => face.name = name.trim())
  for edit paving in plan.pavings {
    if paving.id == id { paving.name = name.trim() }
  }
}

// Changes to a face that reach its neighbors too.
import ./gutters { gutters_of }
import ./house { House }
import ./plan { Capacity, Degrees, Face, Height, Id, Plan }

pub fn change_face(edit plan: Plan, id: Id, make_change: fn(edit Face)) {
  for edit face in plan.faces {
    if face.id == id { make_change(edit face) }
  }
}

// A roof's faces keep one height and one pitch, or their gutter would come apart at the corners.
pub fn set_profile(edit plan: Plan, id: Id, height: Height, pitch: Degrees) {
  group = plan.face(id)?.group else return
  for edit face in plan.faces {
    if face.group != group { continue }
    face.height = height
    face.pitch = pitch
  }
}

// Sets the capacity of each whole gutter that this face's eave is part of. Another face may have a
// piece on some other gutter too, so it's never made smaller, which would shrink that one.
pub fn set_capacity(edit plan: Plan, id: Id, capacity: Capacity) {
  own = plan.faces.find_where(face => face.id == id) else return
  gutters = gutters_of(House(plan))
  for index, edit face in plan.faces {
    if not gutters.any(it => it.is_on(index) and it.is_on(own)) { continue }
    is_shared = gutters.any(it => it.is_on(index) and not it.is_on(own))
    face.capacity = if is_shared { max(face.capacity, capacity) } else { capacity }
  }
}

pub fn rename(edit plan: Plan, id: Id, name: Str) {
  if name.is_blank() { return }
  change_face(edit plan, id, face => face.name = name.trim())
  for edit paving in plan.pavings {
    if paving.id == id { paving.name = name.trim() }
  }
}

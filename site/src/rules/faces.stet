// Changes to a face that reach its neighbors too.
import ./plan { Degrees, Face, Height, Id, Plan }

pub fn change_face(edit plan: Plan, id: Id, make_change: fn(edit Face)) {
  for edit face in plan.faces {
    if face.id == id { make_change(edit face) }
  }
}

// A roof's faces keep one height and one pitch, or their gutter would come apart at the corners.
pub fn set_profile(edit plan: Plan, id: Id, height: Height, pitch: Degrees) {
  group = plan.face(id)?.group else return
  for edit face in plan.faces {
    if face.group != group { continue }
    face.height = height
    face.pitch = pitch
  }
}

pub fn rename(edit plan: Plan, id: Id, name: Str) {
  if name.is_blank() { return }
  change_face(edit plan, id, face => face.name = name.trim())
  for edit paving in plan.pavings {
    if paving.id == id { paving.name = name.trim() }
  }
}

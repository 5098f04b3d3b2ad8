import widgets/toasts
import ../document
import ../measure { Measure }
import ../rules/capacity { set_capacity, shown_capacity }
import ../rules/catchment { open_patches }
import ../rules/faces { change_face, set_profile }
import ../rules/fixtures { loses_a_wall }
import ../rules/geometry { Side }
import ../rules/plan { Capacity, Face }
import ../rules/roofs { reshape, turned }
import ../rules/shape { Edge, Shape, max_extent, min_extent }
import ../words

// Typical figures, for someone who doesn't have the maker's to hand.
table Profile | label: Str    | capacity: Capacity {
  mini        | "Mini"        | 40
  half_round  | "Half-round"  | 90
  square      | "Square"      | 160
  deep        | "Deep"        | 200
  large       | "Extra large" | 280
}

pub view FaceFields(face: Face) {
  fn set_shape(shape: Shape) {
    var changed = document.saved
    if reshape(edit changed, face.id, shape) { return document.commit(changed) }
    reason = if loses_a_wall(face, shape) {
      "That end has a door or a window, which a hip or a valley has no wall for. Move or delete it first."
    } else {
      "That eave would be too short for its downspouts and high points."
    }

    toasts.show(reason, kind: :warning)
  }

  (plan, shape) = (document.plan, face.shape)
  index = plan.faces.find_where(other => other.id == face.id) else return
  siblings = plan.faces.count(other => other.group == face.group) - 1

  <label class="whole-row">
    <input
      type="checkbox"
      role="switch"
      checked={face.has_gutter}
      on.change={document.change(
        it => change_face(edit it, face.id, own => own.has_gutter = checked)
      )}
    />
    "Has a gutter"
  </label>

  gutters = document.storm.gutters_on(index).map(flow => flow.gutter)

  if shown_capacity(gutters) is some(capacity) {
    <GutterFields face={face} capacity={capacity}/>
  }
  <Measure
    label="Eave length"
    amount={shape.length}
    unit={:meters}
    low={min_extent}
    high={max_extent}
    on.change={set_shape(Shape { ..shape, length: value })}
  />
  <Measure
    label="Depth on the plan"
    amount={shape.depth}
    unit={:meters}
    low={min_extent}
    high={max_extent}
    on.change={set_shape(Shape { ..shape, depth: value })}
  />
  <Measure
    label="Eave height"
    amount={face.height}
    unit={:meters}
    low={100}
    high={2000}
    on.change={document.change(it => set_profile(edit it, face.id, value, face.pitch))}
  />
  <Measure
    label="Pitch"
    amount={face.pitch}
    unit={:degrees}
    low={0}
    high={70}
    on.change={document.change(it => set_profile(edit it, face.id, face.height, value))}
  />
  <div class="whole-row thirds">
    <label>
      "Slopes to"
      <select value={shape.side} on.change={set_shape(turned(shape, value) else return)}>
        for side in Side.all { <option value={side.name}>{side.label}</option> }
      </select>
    </label>
    <EdgeChoice
      label="Left end"
      edge={shape.left}
      on.change={set_shape(Shape { ..shape, left: value })}
    />
    <EdgeChoice
      label="Right end"
      edge={shape.right}
      on.change={set_shape(Shape { ..shape, right: value })}
    />
  </div>
  <p class="whole-row muted">
    "{words.area(open_patches(document.storm.house.surfaces, index))} is open to the rain."
    if siblings > 0 {
      " It shares its height and pitch with {siblings.with_noun("other face", "other faces")}."
    }
  </p>
}

view GutterFields(face: Face, capacity: Int) {
  fn set(chosen: Capacity) {
    document.change(plan => set_capacity(edit plan, face.id, chosen))
  }

  profile = Profile.all.first_where(it => it.capacity == capacity)

  <label>
    "Typical gutter"
    <select value={profile} on.change={set(value?.capacity else return)}>
      if profile is none { <option value="">"Other"</option> }
      for choice in Profile.all { <option value={choice.name}>{choice.label}</option> }
    </select>
  </label>
  <Measure
    label="Gutter capacity"
    amount={capacity}
    unit={:flow}
    low={10}
    high={2000}
    on.change={set(value)}
  />
}

view EdgeChoice(label: Str, edge: Edge, on.change: Edge) {
  <label>
    {label}
    <select value={edge} on.change={on.change(value)}>
      for choice in Edge.all { <option value={choice.name}>{choice.label}</option> }
    </select>
  </label>
}

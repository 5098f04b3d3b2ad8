// The things on the plan that can be picked up. They keep their size on the screen at any zoom.
import ../editor
import ../rules/catchment { painting_order }
import ../rules/drags { Drag }
import ../rules/fixtures { Seat }
import ../rules/geometry { Box, Point }
import ../rules/gutters { Eave }
import ../rules/house { House }
import ../rules/plan { Face, Fixture, Id, Opening }
import ../rules/roofs { Grip }
import ../rules/storm { SpoutFlow, Storm }
import ../wording { eave_name, wall_name }
import ../words
import ./outlines { Dot, beside, points }
import ./picture { hue }

// Something that the pointer can drag and the keyboard can choose.
view Handle(drag: Drag, label: Str, is_selected: Bool, children: view()) {
  <g
    class="handle"
    role="button"
    tabindex="0"
    aria-label={label}
    aria-pressed={is_selected}
    on.pointerdown={editor.aim_at(drag)}
    on.keydown.enter={
      // With a tool chosen, Enter is the tool's.
      if editor.tool != :select { return }
      event.stop_propagation()
      editor.activate(drag)
    }
    on.keydown.space.prevent={editor.activate(drag)}
  >
    children()
  </g>
}

// Its children are drawn in pixels, around a position on the plan.
pub view Pinned(at: Dot, pixel: F64, children: view()) {
  <g transform="translate({at.x} {at.y}) scale({pixel})">children()</g>
}

pub view Bodies(house: House, selected: Id?) {
  plan = house.plan

  // A hip end that's gone is kept for as long as it's selected, so that the arrows go on moving it.
  live faces = painting_order(house.surfaces)
    .map(index => (house.plan.faces[index], house.surfaces[index]))
    .filter(((face, surface)) => not surface.is_gone or selected == face.id)

  for paving in plan.pavings {
    <Handle drag={:body(paving.id)} label={paving.name} is_selected={selected == paving.id}>
      <polygon class="body" points={points(paving.box().corners())}/>
    </Handle>
  }
  for (face, surface) in @faces key face.id {
    <Handle drag={:body(face.id)} label={face.name} is_selected={selected == face.id}>
      <polygon class="body" points={points(surface.outline.corners())}/>
    </Handle>
  }
}

pub view Fixtures(storm: Storm, selected: Id?, pixel: F64) {
  // These are in one list, so that a fixture keeps the focus as it goes round a corner. Openings
  // come first, and so are under the downspouts that pass them.
  live mounted = storm.house.plan.faces
    .flat_map(face => face.fixtures.map(fixture => (face, fixture)))
    .filter(((face, fixture)) => face.has_gutter or fixture.part is :opening(_))
    .sorted_by(((_, fixture)) => (fixture.part is not :opening(_), fixture.id))

  for i, (eave, along) in midways(storm) key i {
    (face, at) = (storm.house.plan.faces[eave.face], eave.from + along)
    <Handle
      drag={:midway(Seat { face: face.id, at })}
      label="Halfway high point on {eave_name(storm.house, eave)}, at {words.meters(along)}"
      is_selected={false}
    >
      <Pinned at={beside(face.shape, at, 0.0)} pixel={pixel}><Peak is_placed={false}/></Pinned>
    </Handle>
  }
  for (face, fixture) in @mounted key fixture.id {
    <Handle
      drag={:fixture(fixture.id)}
      label={name_of(storm.house, face, fixture)}
      is_selected={selected == fixture.id}
    >
      if fixture.part is :opening(opening) {
        <OpeningMark face={face} fixture={fixture} opening={opening} pixel={pixel}/>
      } else {
        <Pinned at={beside(face.shape, fixture.at, 0.0)} pixel={pixel}>
          if storm.spout(fixture.id) is some(flow) {
            <SpoutMark flow={flow} face={face}/>
          } else if fixture.part is :downspout(downspout) {
            <StrandedMark label={downspout.label()}/>
          } else {
            <g class.idle={storm.house.piece_with(fixture.id) is none}><Peak is_placed={true}/></g>
          }
        </Pinned>
      }
    </Handle>
  }
}

fn name_of(house: House, face: Face, fixture: Fixture) -> Text {
  if fixture.part is :downspout(_) { return fixture.label() }
  "{fixture.label()} on {wall_name(house, face, fixture)}, at {words.meters(house.measured(fixture))}"
}

// The high points that the owner hasn't placed. Each starts exactly one stretch.
fn midways(storm: Storm) -> List<(Eave, Size)> {
  storm.gutters.flat_map(flow => {
    flow.gutter.stretches
      .filter(stretch => stretch.start.role is :midway)
      .map(stretch => flow.gutter.locate(stretch.start.at))
  })
}

view Peak(is_placed: Bool) {
  <circle class="halo" r="15"/>
  <path class="peak" class.placed={is_placed} d="M0,-11L10,7H-10Z"/>
}

view SpoutMark(flow: SpoutFlow, face: Face) {
  // The label steps back over its own roof if it would hide the water on a lower one.
  side = face.shape.side
  out = if flow.spout.landing is :roof(_) { side.out.reversed() } else { side.out }

  <g class="spout tint-{hue(flow.spout.downspout.number)}">
    <circle class="halo" r="18"/>
    <g class="load" transform="translate({out.x * 44} {out.y * 25})">
      <rect x="-28" y="-9" width="56" height="18" rx="9"/>
      <text>{words.flow(flow.load)}</text>
    </g>
    if flow.spout.landing is :drain {
      <rect class="grate" x="-15" y="-15" width="30" height="30" rx="4"/>
    }
    <circle class="disc" r="12.5"/>
    <text>{flow.spout.downspout.label()}</text>
  </g>
}

// A downspout that a join has left with no gutter.
view StrandedMark(label: Str) {
  <g class="spout idle tint-0">
    <circle class="halo" r="18"/>
    <circle class="disc" r="12.5"/>
    <text>{label}</text>
  </g>
}

view OpeningMark(face: Face, fixture: Fixture, opening: Opening, pixel: F64) {
  ends = [fixture.at - opening.width / 2, fixture.at + opening.width / 2].map(
    at => beside(face.shape, at, 11.0 * pixel, wall: fixture.wall).text()
  )
  path = "M{ends[0]}L{ends[1]}"

  <g class="opening" class.door={opening.kind == :door}>
    <path class="reach" d={path}/>
    <path class="frame" d={path}/>
    <path class="pane" d={path}/>
  </g>
}

// The grips of whatever is selected. For the keyboard, the side panel has its sizes.
pub view Grips(storm: Storm, selected: Id, pixel: F64) {
  plan = storm.house.plan

  if plan.faces.find_where(face => face.id == selected) is some(index) {
    // The grips are on the face as it was drawn, which a join may have cut.
    face = plan.faces[index]
    if storm.house.surfaces[index].outline != face.shape {
      <polygon class="as-drawn" points={points(face.shape.corners())}/>
    }
    for grip in Grip.all {
      <Knob drag={:edge(face.id, grip)} at={grip_position(face, grip)} pixel={pixel}/>
    }
  }
  if plan.paving(selected) is some(paving) {
    for i, corner in paving.box().corners() key i {
      <Knob drag={:corner(paving.id, i)} at={Dot.at(corner)} pixel={pixel}/>
    }
  }
  if storm.spout(selected) is some(flow) and not flow.spout.downspout.is_drained {
    spout = flow.spout

    // With no pipe, the knob would be hidden under the downspout, so it waits beyond its label.
    shape = plan.faces[spout.face].shape
    gap = if shape.side is :north | :south { 46.0 } else { 84.0 }
    at = if spout.downspout.has_lead() {
      Dot.at(spout.mouth)
    } else {
      beside(shape, spout.at, gap * pixel)
    }
    <Knob drag={:mouth(spout.id)} at={at} pixel={pixel}/>
  }
}

fn grip_position(face: Face, grip: Grip) -> Dot {
  shape = face.shape
  Dot.at(match grip {
    :left => shape.point(0, up: shape.depth / 2)
    :right => shape.point(shape.length, up: shape.depth / 2)
    :eave => shape.point(shape.length / 2)
    :ridge => shape.point(shape.length / 2, up: shape.depth)
  })
}

view Knob(drag: Drag, at: Dot, pixel: F64) {
  <g class="knob" on.pointerdown={editor.aim_at(drag)}>
    <Pinned at={at} pixel={pixel}>
      <circle class="halo" r="14"/>
      <rect x="-6" y="-6" width="12" height="12" rx="3"/>
    </Pinned>
  </g>
}

// The measurements of what's being dragged.
pub view Dimensions(house: House, id: Id, pixel: F64) {
  if measurements(house, id) is some((point, text)) {
    <Pinned at={Dot.at(point)} pixel={pixel}>
      <text class="dimensions" y="-44">{text}</text>
    </Pinned>
  }
}

fn measurements(house: House, id: Id) -> (Point, Text)? {
  plan = house.plan
  if plan.face_with(id) is some(face) {
    fixture = try plan.fixture(id)
    start = if fixture.wall == :eave { "left" } else { "eave" }
    point = face.shape.frontage(fixture.wall).point(fixture.at)
    return (point, "{words.meters(house.measured(fixture))} from the {start}")
  }

  group = plan.face(id)?.group
  corners = plan.faces.filter(face => face.group == group).flat_map(face => face.shape.corners())
  box = plan.paving(id)?.box() else try Box.around(corners)
  center = Point { x: (box.left + box.right) / 2, y: (box.top + box.bottom) / 2 }
  (center, "{words.meters(box.width())} × {words.meters(box.height())}")
}

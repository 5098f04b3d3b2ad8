// The house from above, in the storm. It only shows things: the handles are drawn over it.
//
// Its coordinates are the plan's centimeters, and `pixel` is how many of those a screen pixel is.
import ../rules/catchment { Strip, painting_order }
import ../rules/fall { Stretch }
import ../rules/geometry { Box, Point, grid }
import ../rules/gutters { Leg }
import ../rules/house { Piece, Surface }
import ../rules/landing { foot_of, splash_radius }
import ../rules/plan { Face, Paving }
import ../rules/storm { Storm, StretchFlow }
import ./outlines {
  catchment_of, course, line, middle, open_spot, points, rain_streaks, spills, stream,
}

const gutter_pixels = 9.0

// The room that a name needs, with enough above and below it to clear the gutters.
const letter_pixels = 7.0
const line_pixels = 44.0

// On a face that a join has cut, it goes by the size of its own lines, and this much around them.
const row_pixels = 14.0
const margin_pixels = 16.0

const hue_count = 8

// Each downspout has a color, which is also given to the roof that drains to it.
pub fn hue(number: Int) -> Int { (number - 1).floor_mod(hue_count) + 1 }

// The color of a stretch's downspout, or 0 if it has none.
pub fn hue_of(storm: Storm, stretch: Stretch) -> Int {
  flow = storm.spout(stretch.outlet() else return 0) else return 0
  hue(flow.spout.downspout.number)
}

// Every leg of gutter on one face's eave, with the stretch that it's part of.
pub fn legs_on(storm: Storm, face: Size) -> List<(Leg, StretchFlow)> {
  storm.gutters_on(face).flat_map(flow => flow.stretches.flat_map(it => {
    flow.gutter.legs(it.stretch).filter(leg => leg.face == face).map(leg => (leg, it))
  }))
}

// The color of the downspout that a strip's gutter falls to.
fn hue_at(storm: Storm, strip: Strip) -> Int {
  (_, flow) = legs_on(storm, strip.face)
      .first_where(((leg, _)) => leg.from <= strip.index * grid < leg.to)
    else return 0
  hue_of(storm, flow.stretch)
}

pub view Picture(storm: Storm, pixel: F64) {
  plan = storm.house.plan
  faces = painting_order(storm.house.surfaces).filter(it => not storm.house.surfaces[it].is_gone)

  <g class="picture" class.dry={plan.settings.rainfall == 0} style.font-size="{12.0 * pixel}px">
    for paving in plan.pavings { <Paved paving={paving} pixel={pixel}/> }
    for flow in storm.spouts key flow.spout.id {
      if flow.spout.landing is :ground and flow.load > 0 { <Splash at={flow.spout.mouth}/> }
    }
    for index in faces {
      for piece in storm.house.pieces_of(index) key piece.from {
        <polygon class="shadow" points={points(shadow_of(plan.faces[index], piece))}/>
      }
      <Roof face={plan.faces[index]} index={index} storm={storm} pixel={pixel}/>
    }
    for i, flow in storm.gutters key i {
      <path class="gutter-rim" d={course(plan.faces, flow.gutter)}/>
      <path class="gutter-bed" d={course(plan.faces, flow.gutter)}/>
    }
    for index in faces {
      <Eave face={plan.faces[index]} index={index} storm={storm} pixel={pixel}/>
    }
    for index in faces.filter(it => storm.house.is_cut(it)) {
      <JoinedName
        text={plan.faces[index].name}
        surfaces={storm.house.surfaces}
        face={index}
        pixel={pixel}
      />
    }
    for flow in storm.spouts key flow.spout.id {
      spout = flow.spout
      if spout.downspout.has_lead() { <path class="lead" d={line(spout.top, spout.mouth)}/> }
    }
  </g>
}

// Only the eave casts a shadow, since a whole face's would fall on the next face of its own roof.
fn shadow_of(face: Face, piece: Piece) -> List<Point> {
  (left, right) = (face.shape.point(piece.from), face.shape.point(piece.to()))
  cast = Point { x: 1, y: 1 }
  length = if face.shape.side is :south | :east { face.height / 12 } else { 0 }
  [left, right, right.moved(cast, length), left.moved(cast, length)]
}

view Paved(paving: Paving, pixel: F64) {
  box = paving.box()

  <polygon class="paving" points={points(box.corners())}/>
  <polygon class="joints" points={points(box.corners())}/>
  <Name
    text={paving.name}
    at={Point { x: (box.left + box.right) / 2, y: box.top + box.height() * 2 / 3 }}
    box={box}
    pixel={pixel}
  />
}

fn halves(text: Str) -> (Str, Str?) {
  if text.has(',') { text.cut(',') } else { text.cut_last(' ') }
}

fn split_width(text: Str) -> Int {
  (first, rest) = halves(text)
  max(first.char_count(), rest?.char_count() else 0)
}

// A name goes on two lines if one is too wide for its box, and is left out if that's still so.
view Name(text: Text, at: Point, box: Box, pixel: F64) {
  (room, lines) =
    (F64(box.width()) / pixel / letter_pixels, F64(box.height()) / pixel / line_pixels)

  if F64(text.char_count()) + 6.0 <= room and lines >= 1.0 {
    <Lettering text={text} at={at} is_split={false}/>
  } else if F64(split_width(text)) <= room and lines >= 2.0 {
    <Lettering text={text} at={at} is_split={true}/>
  }
}

// A face that a join has cut is no simple shape, so its name goes wherever there's room.
view JoinedName(text: Text, surfaces: List<Surface>, face: Size, pixel: F64) {
  if room_for(text, surfaces, face, pixel) is some((at, is_split)) {
    <Lettering text={text} at={at} is_split={is_split}/>
  }
}

// Where a name goes, and whether it's on two lines.
fn room_for(text: Str, surfaces: [Surface], face: Size, pixel: F64) -> (Point, Bool)? {
  for (is_split, is_squeezed) in [(false, false), (true, false), (true, true)] {
    (letters, rows) = if is_split {
      (split_width(text), 2.0)
    } else {
      (Int(text.char_count()), 1.0)
    }

    margin = if is_squeezed { 0.0 } else { margin_pixels }
    width = ((F64(letters) * letter_pixels + margin) * pixel).to_int_clamped()
    height = ((rows * row_pixels + margin) * pixel).to_int_clamped()
    if open_spot(surfaces, face, width, height, is_squeezed) is some(at) { return (at, is_split) }
  }

  none
}

view Lettering(text: Text, at: Point, is_split: Bool) {
  <text class="name" x={at.x} y={at.y}>
    if is_split and halves(text) is (first, some(second)) {
      <tspan dy="-0.55em">{first}</tspan><tspan x={at.x} dy="1.15em">{second.trim()}</tspan>
    } else {
      {text}
    }
  </text>
}

view Splash(at: Point) {
  <g class="splash" transform="translate({at.x} {at.y})">
    <circle r={splash_radius}/>
    <circle class="ripple" r={splash_radius}/>
  </g>
}

view Roof(face: Face, index: Size, storm: Storm, pixel: F64) {
  surface = storm.house.surfaces[index]
  outline = points(surface.outline.corners())
  box = Box.between(
    face.shape.point(0),
    face.shape.point(face.shape.length, up: face.shape.reach()),
  )

  <g class="roof faces-{face.shape.side.name}">
    <polygon class="catchment tint-0" points={outline}/>
    for i, (leg, flow) in legs_on(storm, index) key i {
      <polygon
        class="catchment tint-{hue_of(storm, flow.stretch)}"
        points={points(catchment_of(surface, leg.from, leg.to))}
      />
    }
    for gap in surface.gaps key gap.from {
      <polygon
        class="catchment tint-{hue_at(storm, gap.foot)}"
        points={points(catchment_of(surface, gap.from, gap.to))}
      />
    }
    <polygon class="tiles" points={outline}/>
    <polygon class="shade" points={outline}/>
    <path class="streaks" d={rain_streaks(surface.outline)}/>
    <Trails index={index} storm={storm}/>
    if not storm.house.is_cut(index) {
      <Name text={face.name} at={middle(face.shape)} box={box} pixel={pixel}/>
    }
  </g>
}

view Eave(face: Face, index: Size, storm: Storm, pixel: F64) {
  (shape, steps, surface) = (face.shape, storm.steps[index], storm.house.surfaces[index])

  if face.has_gutter {
    <path class="spill" d={spills(surface, steps, 36.0, pixel)}/>
  } else {
    <path class="spill drip" d={spills(surface, steps, 20.0, pixel)}/>
  }
  for i, (leg, flow) in legs_on(storm, index) key i {
    (from, to) = (shape.point(leg.from), shape.point(leg.to))
    <g class="piece" class.overflowing={flow.overflow > 0}>
      <polygon
        class="stream"
        points={stream(shape, leg, steps, flow.capacity, gutter_pixels * pixel)}
      />
      if flow.stretch.fault is not none { <path class="fault" d={line(from, to)}/> }
      if flow.stretch.outlet() is not none {
        is_leftward = flow.stretch.start.role.is_outlet()
        <path class="current" d={if is_leftward { line(to, from) } else { line(from, to) }}/>
      }
    </g>
  }
}

// The way that the downspouts above send their water across a face.
view Trails(index: Size, storm: Storm) {
  for flow in storm.spouts key flow.spout.id {
    :roof(strip) = flow.spout.landing else continue
    if strip.face != index or flow.load == 0 { continue }
    end = foot_of(storm.house.surfaces, strip)
    trail = line(
      flow.spout.mouth,
      storm.house.surfaces[end.face].shape.point(end.index * grid + grid / 2),
    )
    <path class="trail" d={trail}/>
    <path class="current" d={trail}/>
  }
}

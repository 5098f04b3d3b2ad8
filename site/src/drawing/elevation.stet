// One gutter seen from outside, with its eaves unfolded into a line. Its fall is exaggerated, and
// the wall below it is squashed.
import ../rules/brackets { brackets_on, depth_at }
import ../rules/fall { Stretch }
import ../rules/gutters { Eave, Gutter, Leg }
import ../rules/plan { Face }
import ../rules/storm { GutterFlow, Storm, StretchFlow }
import ../wording { eave_name }
import ../words
import ./picture { hue, hue_of }

const height = 168.0
const margin = 24.0
const fascia_top = 24.0
const fall_room = 34.0
const wall_top = 70.0
const disc_y = 76.0
const ground = 146.0

// A stretch's label needs this many pixels.
const label_width = 104.0

// A short gutter isn't stretched to fill the width, or its doors would look like garages.
const max_pixels_per_centimeter = 0.9

// Turns the gutter's measurements into pixels.
data Ruler { gutter: Gutter, width: F64, max_drop: Int }

fn Ruler.across(self, length: Int) -> F64 {
  F64(length) * min((@width - 2.0 * margin) / F64(@gutter.length), max_pixels_per_centimeter)
}

// Where a place on the gutter's first lap is.
fn Ruler.x(self, place: Int) -> F64 { (@width - @across(@gutter.length)) / 2.0 + @across(place) }

fn Ruler.ends(self, leg: Leg) -> (F64, F64) {
  start = leg.start % @gutter.length
  (@x(start), @x(start + leg.to - leg.from))
}

fn Ruler.y(self, depth: Int) -> F64 { fascia_top + 6.0 + F64(depth) * fall_room / F64(@max_drop) }

fn wall_y(face: Face, above_ground: Int) -> F64 {
  ground - (ground - wall_top) * min(1.0, F64(above_ground) / F64(max(face.height, 1)))
}

pub view Elevation(storm: Storm, flow: GutterFlow, width: F64) {
  plan = storm.house.plan
  ruler = Ruler { gutter: flow.gutter, width, max_drop: plan.settings.max_drop }

  <svg
    class="elevation"
    viewBox="0 0 {width} {height}"
    role="img"
    aria-label="The gutter from outside"
  >
    for eave in flow.gutter.eaves key eave.piece {
      <Wall
        face={plan.faces[eave.face]}
        name={eave_name(storm.house, eave)}
        eave={eave}
        ruler={ruler}
      />
    }
    for i, stretch in flow.stretches key i {
      <Slope flow={stretch} tint={hue_of(storm, stretch.stretch)} ruler={ruler}/>
    }
    for eave in flow.gutter.eaves key eave.piece {
      for bracket in brackets_on(flow.gutter, eave, plan.settings.bracket_spacing) key bracket.at {
        <circle
          class="bracket"
          cx={ruler.x(eave.start + bracket.at)}
          cy={ruler.y(bracket.depth)}
          r="1.6"
        />
      }
    }
    for i, stretch in flow.gutter.stretches key i {
      <Station storm={storm} stretch={stretch} ruler={ruler}/>
    }
  </svg>
}

view Wall(face: Face, name: Text, eave: Eave, ruler: Ruler) {
  (left, width) = (ruler.x(eave.start), ruler.across(eave.length))

  <rect class="wall" x={left} y={wall_top} width={width} height={ground - wall_top}/>
  <rect class="fascia" x={left} y={fascia_top} width={width} height={wall_top - fascia_top}/>
  for fixture in face.fixtures {
    (:opening(opening), :eave) = (fixture.part, fixture.wall) else continue
    if not eave.reaches(fixture.at) { continue }
    top = wall_y(face, opening.sill + opening.height)
    <rect
      class="opening"
      class.door={opening.kind == :door}
      x={ruler.x(eave.place_of(fixture.at - opening.width / 2))}
      y={top}
      width={ruler.across(opening.width)}
      height={wall_y(face, opening.sill) - top}
    />
  }
  if width > F64(name.char_count()) * 6.0 {
    <text class="eave-name" x={left + width / 2.0} y={ground + 12.0}>{name}</text>
  }
}

view Slope(flow: StretchFlow, tint: Int, ruler: Ruler) {
  stretch = flow.stretch
  legs = ruler.gutter.legs(stretch)
  longest = legs.max_by(leg => leg.to - leg.from) else return

  <g
    class="slope tint-{tint}"
    class.faulty={stretch.fault is not none}
    class.overflowing={flow.overflow > 0}
  >
    <path d={legs.map(leg => sloping_line(stretch, leg, ruler)).join("")}/>
    if ruler.across(stretch.length()) >= label_width {
      middle = ruler.x(longest.start % ruler.gutter.length + (longest.to - longest.from) / 2)
      <text x={middle.clamp(label_width / 2.0, ruler.width - label_width / 2.0)} y="11">
        {caption(stretch)}
      </text>
    }
  </g>
}

fn sloping_line(stretch: Stretch, leg: Leg, ruler: Ruler) -> Text {
  from = ruler.y(depth_at(stretch, leg.start))
  to = ruler.y(depth_at(stretch, leg.start + leg.to - leg.from))
  (left, right) = ruler.ends(leg)
  "M{left},{from}L{right},{to}"
}

fn caption(stretch: Stretch) -> Text {
  length = words.meters(stretch.length())
  if stretch.outlet() is none { return "{length}, no outlet" }
  fall = "{stretch.drop()} mm in {length}"
  if stretch.start.role.is_outlet() { "← {fall}" } else { "{fall} →" }
}

// Whatever is at the start of a stretch. The last stretch ends at a stop end, or back at the first.
view Station(storm: Storm, stretch: Stretch, ruler: Ruler) {
  (eave, at) = ruler.gutter.locate(stretch.start.at)
  (x, y) = (ruler.x(eave.start + at), ruler.y(stretch.start.depth))

  match stretch.start.role {
    :outlet(id) => if storm.spout(id) is some(flow) {
      faces = storm.house.plan.faces
      bottom = wall_y(faces[eave.face], flow.spout.mouth_height(faces))
      <g class="pipe tint-{hue(flow.spout.downspout.number)}">
        <path d="M{x},{y}V{bottom}"/>
        if flow.spout.landing is :roof(_) {
          <path class="lower-roof" d="M{x - 20.0},{bottom + 2.0}h40"/>
        }
        <circle cx={x} cy={disc_y} r="11"/>
        <text x={x} y={disc_y}>{flow.spout.downspout.label()}</text>
      </g>
    }
    :midway | :high_point(_) => {
      <path class="peak" class.placed={stretch.start.role != :midway} d="M{x},{y + 2.0}l7,12h-14Z"/>
    }
    :end => {}
  }
}

// The numbers and letters that tie the problems and the offers to places on the plan.
import ../offers/ranking { Offer }
import ../rules/geometry { Point }
import ../rules/plan { Plan }
import ../rules/problems { Problem }

pub view Flags(plan: Plan, problems: List<Problem>, pixel: F64) {
  for i, problem in problems key i {
    shape = plan.faces.get(problem.face)?.shape else continue

    // A flag stands out from the eave and toward its middle, clear of a downspout's label. Flags
    // for one place stand in a row.
    crowd = problems[..i].count(other => is_near(other.point, problem.point, pixel))
    inward = if shape.along(problem.point) * 2 < shape.length { 1 } else { -1 }
    Point { x, y } = Point { x: 0, y: 0 }
      .moved(shape.side.out, 52)
      .moved(shape.side.along, inward * (26 + 24 * crowd))
    at = problem.point
    <g
      class="flag"
      class.spills={problem.spills()}
      transform="translate({at.x} {at.y}) scale({pixel})"
    >
      <path d="M{x / 4},{y / 4}L{x},{y}"/>
      <rect x={x - 10} y={y - 10} width="20" height="20" rx="5"/>
      <text x={x} y={y}>"{i + 1}"</text>
    </g>
  }
}

// Where each offered downspout would hang, or a pipe's water would land. One that would hide
// another steps up the roof, so that it's still true to its place along the eave.
pub view Ghosts(offers: List<Offer>, letters: List<Text>, pixel: F64) {
  for i, offer in offers key i {
    at = offer.placement.point()
    step = -26 * ahead_of(offers, i).count(other => is_near(other, at, pixel))
    out = offer.placement.face().shape.side.out
    <g class="ghost-spout" transform="translate({at.x} {at.y}) scale({pixel})">
      <circle cx={out.x * step} cy={out.y * step} r="12"/>
      <text x={out.x * step} y={out.y * step}>{letters[i]}</text>
    </g>
  }
}

// The places of the letters that this one makes way for. Those of pipes are put down first, since
// one that had stepped could seem to land on the path or the roof.
fn ahead_of(offers: [Offer], index: Size) -> List<Point> {
  turn = (not offers[index].is_pipe(), index)
  var points = List<Point>()
  for i, other in offers {
    if (not other.is_pipe(), i) < turn { points.push(other.placement.point()) }
  }

  points
}

fn is_near(a: Point, b: Point, pixel: F64) -> Bool {
  F64(a.x - b.x).hypot(F64(a.y - b.y)) < 20.0 * pixel
}

// The numbers and letters that tie the problems and the suggestions to places on the plan.
import ../rules/plan { Plan }
import ../rules/problems { Problem }
import ../rules/suggestions { Advice }

pub view Flags(plan: Plan, problems: List<Problem>, pixel: F64) {
  for i, problem in problems key i {
    side = plan.faces.get(problem.face)?.shape.side else continue

    // A flag stands out from the eave and to one side, clear of a downspout's label. Flags for one
    // place stand in a row.
    crowd = problems[..i].count(other => other.point == problem.point)
    (out, along) = (52, -26 - 24 * crowd)
    x = side.out.x * out + side.along.x * along
    y = side.out.y * out + side.along.y * along
    at = problem.point
    <g
      class="flag"
      class.spills={problem.spills()}
      transform="translate({at.x} {at.y}) scale({pixel})"
    >
      <path d="M{x / 4},{y / 4}L{x},{y}"/>
      <rect x={x - 10} y={y - 10} width="20" height="20" rx="5"/>
      <text x={x} y={y}>"{i + 1}"</text>
    </g>
  }
}

// Where each suggested downspout would hang.
pub view Ghosts(offers: List<Advice>, letters: List<Text>, pixel: F64) {
  for i, offer in offers key i {
    at = offer.point()
    crowd = offers[..i].count(other => other.point() == at)
    <g
      class="ghost-spout"
      transform="translate({at.x} {at.y}) scale({pixel}) translate({crowd * 20} 0)"
    >
      <circle r="12"/>
      <text>{letters[i]}</text>
    </g>
  }
}

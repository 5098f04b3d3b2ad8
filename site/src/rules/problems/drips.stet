// Eaves with no gutter that drip on a path.
import ../catchment { strip_below, strip_count }
import ../geometry { grid }
import ../house { House }
import ../landing { drip_point, splashes }
import ../problems { Problem, is_real }
import ../storm { Storm }

pub fn drip_problems(storm: Storm) -> List<Problem> {
  claim every problem in result { is_real(problem, storm) }

  var problems = List<Problem>()
  for index, face in storm.house.plan.faces {
    if not face.has_gutter { problems.append(drips_from(storm.house, index)) }
  }

  problems
}

fn drips_from(house: House, face: Size) -> List<Problem> {
  claim every problem in result { problem.trouble is :drips_on(_) }

  (shape, height) = (house.surfaces[face].shape, house.surfaces[face].height)
  drips = List
    .filled_by(strip_count(shape), index => index * grid)
    .filter(at => house.surfaces[face].gap_at(at) is none)
    .filter(at => strip_below(house.surfaces, drip_point(shape, at), height) is none)

  house.plan.pavings.filter_map(paving => {
    wet = drips.filter(at => splashes(drip_point(shape, at), paving))
    at = try wet.get(wet.size / 2)
    Problem { trouble: :drips_on(paving), face, at, point: drip_point(shape, at) }
  })
}

// Stretches of gutter that run through a higher roof.
import ../geometry { grid }
import ../house { House }
import ../indoors { are_under_higher, higher_roof, is_roof_over, is_under_higher }
import ../landing { drip_point }
import ../problems { Problem, is_real }
import ../shape { spot }
import ../storm { Storm, StretchFlow }

spec fn is_open_at(order: Int, flow: StretchFlow, house: House) -> Bool {
  strip = flow.strips.get(order) else return false
  own = house.plan.faces.get(strip.face) else return false
  not is_under_higher(own, strip.index * 10, house.surfaces)
}

// A stretch has a downspout, and goes in under a higher roof and comes out again.
pub spec fn goes_through(flow: StretchFlow, house: House) -> Bool {
  opaque
  flow.stretch.outlet() is not none and any inside in 0..flow.strips.size {
    not is_open_at(inside, flow, house)
      and (any before in 0..inside { is_open_at(before, flow, house) })
      and any after in inside + 1..flow.strips.size { is_open_at(after, flow, house) }
  }
}

// The problem is on the stretch, and its point is under the roof that it names, which is higher.
pub spec fn is_flagged_under(roof: Int, problem: Problem, flow: StretchFlow, house: House) -> Bool {
  opaque
  own = house.plan.faces.get(problem.face) else return false
  (any strip in flow.strips {
    strip.face == problem.face and strip.index * 10 == problem.at
  })
    and (problem.point.x, problem.point.y) == spot(own.shape, problem.at + 5, -5)
    and is_roof_over(roof, own, problem.at, 0, house.surfaces)
    and house.surfaces[roof].height > own.height
}

pub spec fn lists_those_through(problems: [Problem], storm: Storm) -> Bool {
  every shown in storm.gutters {
    every flow in shown.stretches {
      not goes_through(flow, storm.house)
        or any problem in problems { problem.trouble is :runs_through(named, _) and named == flow }
    }
  }
}

pub fn through_problems(storm: Storm) -> List<Problem> {
  claim lists_those_through(result, storm)
  claim every problem in result { is_real(problem, storm) }

  storm.gutters.flat_map(
    gutter => gutter.stretches.filter_map(it => through_problem(storm.house, it))
  )
}

// It's flagged in the middle of the first part that goes in and comes out.
fn through_problem(house: House, flow: StretchFlow) -> Problem? {
  claim (result is not none) == goes_through(flow, house)
  claim if result is some(problem) {
    problem.trouble is :runs_through(named, roof)
      and named == flow
      and is_flagged_under(roof, problem, flow, house)
  }

  if flow.stretch.outlet() is none { return none }
  (faces, surfaces) = (house.plan.faces, house.surfaces)
  under = are_under_higher(flow.strips, faces, surfaces)
  open = try under.find(false)
  goes_in = open + try under[open..].find(true)
  length = try under[goes_in..].find(false)
  middle = goes_in + (length - 1) / 2
  (face, at) = (flow.strips[middle].face, flow.strips[middle].index * grid)
  roof = higher_roof(faces[face], at, surfaces) else panic("it's between going in and coming out")
  Problem { trouble: :runs_through(flow, roof), face, at, point: drip_point(faces[face].shape, at) }
}

// Downspouts that back up, pass in front of a door or a window, or soak a path.
import ../clearance { opening_behind }
import ../landing { is_splashed, splashes }
import ../plan { Paving }
import ../problems { Problem, at_spout, is_real }
import ../storm { SpoutFlow, Storm }
import ../wiring { Spout }

pub spec fn lists_those_backed_up(problems: [Problem], storm: Storm) -> Bool {
  every flow in storm.spouts {
    flow.overflow <= 0 or any problem in problems { problem.trouble == :backs_up(flow) }
  }
}

// It's a downspout of the storm, and lets its water go beside one of the plan's paths.
pub spec fn soaks(spout: Spout, paving: Paving, storm: Storm) -> Bool {
  (any flow in storm.spouts { flow.spout == spout })
    and storm.house.plan.pavings.has(paving)
    and is_splashed(paving, spout.mouth.x, spout.mouth.y)
}

pub fn outlet_problems(storm: Storm) -> List<Problem> {
  claim lists_those_backed_up(result, storm)
  claim every problem in result { is_real(problem, storm) }

  storm.spouts.flat_map(flow => spout_problems(storm, flow))
}

fn spout_problems(storm: Storm, flow: SpoutFlow) -> List<Problem> {
  proved require storm.spouts.has(flow)
  claim flow.overflow <= 0 or any problem in result { problem.trouble == :backs_up(flow) }
  claim every problem in result { is_real(problem, storm) }

  (house, plan, spout) = (storm.house, storm.house.plan, flow.spout)
  var problems = List<Problem>()
  if flow.overflow > 0 { problems.push(at_spout(spout, spout.top, :backs_up(flow))) }

  if opening_behind(plan.faces[spout.face], spout.at, spout.downspout, house) is some(opening) {
    problems.push(at_spout(spout, spout.top, :blocks(spout, opening)))
  }

  for paving in plan.pavings {
    if spout.landing is :ground and splashes(spout.mouth, paving) {
      problems.push(at_spout(spout, spout.mouth, :soaks(spout, paving)))
    }
  }

  problems
}

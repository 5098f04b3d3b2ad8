// Stretches of gutter that overflow, are too flat or have no downspout.
import ../catchment { Strip }
import ../fall { is_well_laid, slopes }
import ../geometry { grid }
import ../gutters { Gutter }
import ../plan { Plan }
import ../problems { Problem, Trouble, is_real, problems_of }
import ../storm { GutterFlow, Storm, StretchFlow, storm_over }

spec fn lists(problems: [Problem], trouble: Trouble, gutter: Gutter) -> Bool {
  any problem in problems { problem.trouble == trouble and gutter.is_on(problem.face) }
}

// Whatever is wrong with a stretch is listed, on one of its gutter's eaves. Two marks in one place
// have a stretch between them, but there's no gutter in it.
spec fn lists_faults_of(problems: [Problem], flow: StretchFlow, gutter: Gutter) -> Bool {
  if flow.stretch.length() == 0 { return true }
  if flow.stretch.fault is some(:no_outlet) { return lists(problems, :no_outlet(flow), gutter) }
  (flow.stretch.fault is none or lists(problems, :too_flat(flow), gutter))
    and (flow.overflow <= 0 or lists(problems, :overflows(flow), gutter))
}

pub spec fn lists_every_fault(problems: [Problem], storm: Storm) -> Bool {
  every shown in storm.gutters {
    every flow in shown.stretches { lists_faults_of(problems, flow, shown.gutter) }
  }
}

pub fn stretch_problems(storm: Storm) -> List<Problem> {
  claim lists_every_fault(result, storm)
  claim every problem in result { is_real(problem, storm) }

  storm.gutters.flat_map(gutter => gutter_problems(storm, gutter))
}

fn gutter_problems(storm: Storm, gutter: GutterFlow) -> List<Problem> {
  claim every flow in gutter.stretches { lists_faults_of(result, flow, gutter.gutter) }
  claim every problem in result { is_real(problem, storm) }

  var problems = List<Problem>()
  for done, flow in gutter.stretches {
    invariant every earlier in gutter.stretches[..done] {
      lists_faults_of(problems, earlier, gutter.gutter)
    }

    strips = flow.strips
    middle = strips.get(strips.size / 2) else continue
    if flow.stretch.fault is some(fault) {
      trouble: Trouble = if fault == :no_outlet { :no_outlet(flow) } else { :too_flat(flow) }
      problems.push(on_eave(storm.house.plan, middle, trouble))
    }

    if flow.stretch.fault is some(:no_outlet) or flow.overflow <= 0 { continue }
    spilling = strips.filter(strip => storm.steps[strip.face][strip.index].spilled > 0)
    problems.push(on_eave(storm.house.plan, spilling[spilling.size / 2], :overflows(flow)))
  }

  problems
}

fn on_eave(plan: Plan, strip: Strip, trouble: Trouble) -> Problem {
  point = plan.faces[strip.face].shape.point(strip.index * grid + grid / 2)
  Problem { trouble, face: strip.face, at: strip.index * grid, point }
}

// The rule from the plan to the list: every piece of an eave with a gutter is on a gutter, and each
// stretch of that slopes to a downspout or is listed as a problem.
pub proof fn every_stretch_slopes_or_is_listed(plan: Plan, index: Size) {
  claim if storm_over(plan) returns storm
      and problems_of(storm) returns problems
      and storm.house.pieces.get(index) is some(piece)
      and plan.faces[piece.face].has_gutter {
    any shown in storm.gutters {
      shown.gutter.eaves.any(eave => eave.piece == index) and every flow in shown.stretches {
        flow.stretch.length() == 0
          or slopes(flow.stretch, plan.settings)
          or lists(problems, :no_outlet(flow), shown.gutter)
          or lists(problems, :too_flat(flow), shown.gutter)
      }
    }
  }

  prove if storm_over(plan) returns storm and problems_of(storm) returns problems {
    every shown in storm.gutters {
      every flow in shown.stretches {
        is_well_laid(flow.stretch, plan.settings) and lists_faults_of(problems, flow, shown.gutter)
      }
    }
  }

  prove if storm_over(plan) returns storm
      and storm.house.pieces.get(index) is some(piece)
      and plan.faces[piece.face].has_gutter {
    any shown in storm.gutters { shown.gutter.eaves.any(eave => eave.piece == index) }
  }
}

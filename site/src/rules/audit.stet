// Checks the loads that a storm shows against each other, and against the rain.
//
// The network works them out by numbered nodes. This knows nothing of those, and goes by the eaves
// and the downspouts, so a channel that's wired to the wrong place can't get past it.
import ./catchment { Strip, Survey }
import ./geometry { grid }
import ./plan { Plan }
import ./storm { SpoutFlow, StepFlow, Storm, StretchFlow }
import ./wiring { Exit, centiliter }

// The water that comes down each strip of a face, and to the ground by each exit.
data Arrivals { on_strips: List<List<Int>>, by_exits: Map<Exit, Int> = Map() }

// It's given the plan beside the storm on purpose, so that it doesn't take the storm's word for it.
pub fn adds_up(storm: Storm, plan: Plan, roofs: Survey) -> Bool {
  claim if result {
    stretches_get_what_falls(storm, plan, roofs)
      and spouts_get_what_is_held(storm)
      and overflows_by_the_excess(storm, plan)
  }

  arrivals = arrivals_in(storm, plan, roofs)
  for index, face in plan.faces {
    surface = storm.house.surfaces[index]
    for step, amount in arrivals.on_strips[index] {
      if face.has_gutter and surface.gap_at(step * grid) is none { continue }
      if storm.steps[index][step] != (StepFlow { passed: 0, spilled: amount }) { return false }
    }
  }

  for index, exit in storm.exits {
    if storm.landed(index) != (arrivals.by_exits.get(exit) else 0) { return false }
  }

  prove every gutter in storm.gutters {
    every flow in gutter.stretches {
      flow.strips.sum(strip => arrivals.on(strip))
        == flow.strips.sum(strip => coming_down(strip, storm, plan, roofs))
    }
  }

  storm.gutters.all(gutter => gutter.stretches.all(flow => stretch_adds_up(flow, storm, arrivals)))
    and storm.spouts.all(flow => spout_adds_up(flow, storm, plan))
}

// A stretch's load is the rain on its strips, and whatever is shown falling onto them from above.
pub spec fn stretches_get_what_falls(storm: Storm, plan: Plan, roofs: Survey) -> Bool {
  every gutter in storm.gutters {
    every flow in gutter.stretches {
      flow.load == flow.strips.sum(strip => coming_down(strip, storm, plan, roofs))
    }
  }
}

spec fn coming_down(strip: Strip, storm: Storm, plan: Plan, roofs: Survey) -> Int {
  (roofs.open_patches.get(strip.face)?.get(strip.index) else 0) * plan.settings.rainfall
    + range_list(0, storm.steps.size).sum(face => off_eave(strip, face, storm.steps[face], roofs))
    + storm.spouts.sum(flow => off_spout(strip, flow, roofs))
}

spec fn is_below(strip: Strip, face: Int, index: Int, roofs: Survey) -> Bool {
  0 <= face < roofs.below.size
    and 0 <= index < roofs.below[face].size
    and roofs.below[face][index] == strip
}

spec fn off_eave(strip: Strip, face: Int, steps: [StepFlow], roofs: Survey) -> Int {
  range_list(0, steps.size)
    .sum(index => if is_below(strip, face, index, roofs) { steps[index].spilled } else { 0 })
}

spec fn off_spout(strip: Strip, flow: SpoutFlow, roofs: Survey) -> Int {
  (if flow.spout.landing == :roof(strip) { flow.load - flow.overflow } else { 0 })
    + if is_below(strip, flow.spout.face, flow.spout.at / 10, roofs) { flow.overflow } else { 0 }
}

// A stretch or a downspout overflows by just what it gets beyond its capacity.
pub spec fn overflows_by_the_excess(storm: Storm, plan: Plan) -> Bool {
  (every gutter in storm.gutters {
    every flow in gutter.stretches { flow.overflow == max(0, flow.load - flow.capacity) }
  })
    and every flow in storm.spouts {
      flow.overflow == max(0, flow.load - plan.settings.downspout_capacity * centiliter)
    }
}

// A downspout's load is what the stretches that fall to it didn't spill.
pub spec fn spouts_get_what_is_held(storm: Storm) -> Bool {
  every flow in storm.spouts {
    flow.load == storm.gutters.sum(gutter => gutter.stretches.sum(it => {
      if it.stretch.outlet() == flow.spout.id { it.load - it.overflow } else { 0 }
    }))
  }
}

spec fn Arrivals.on(self, strip: Strip) -> Int {
  @on_strips.get(strip.face)?.get(strip.index) else 0
}

fn arrivals_in(storm: Storm, plan: Plan, roofs: Survey) -> Arrivals {
  claim every strip: Strip { result.on(strip) == coming_down(strip, storm, plan, roofs) }

  rain = roofs.open_patches.map(strips => strips.map(count => count * plan.settings.rainfall))
  var arrivals = Arrivals { on_strips: rain }
  spec rained = arrivals
  for face, steps in storm.steps {
    invariant every strip: Strip {
      arrivals.on(strip)
        == rained.on(strip)
          + range_list(0, face).sum(done => off_eave(strip, done, storm.steps[done], roofs))
    }

    exit: Exit = if plan.faces[face].has_gutter { :overflow } else { :drip }
    arrivals.add_eave(face, steps, exit, roofs)
  }

  spec spilled = arrivals
  for done, flow in storm.spouts {
    invariant every strip: Strip {
      arrivals.on(strip)
        == spilled.on(strip) + storm.spouts[..done].sum(it => off_spout(strip, it, roofs))
    }

    spout = flow.spout
    lower: Strip? = if spout.landing is :roof(strip) { strip } else { none }
    arrivals.add(flow.load - flow.overflow, lower, :downspout(spout.id))
    arrivals.add(flow.overflow, roofs.below[spout.face][spout.at / grid], :overflow)
  }

  arrivals
}

fn Arrivals.add_eave(edit self, face: Size, steps: [StepFlow], exit: Exit, roofs: Survey) {
  claim every strip: Strip {
    @on(strip) == (old self).on(strip) + off_eave(strip, face, steps, roofs)
  }

  for index, step in steps { @add(step.spilled, roofs.below[face][index], exit) }
}

fn Arrivals.add(edit self, amount: Int, lower: Strip?, exit: Exit) {
  claim every strip: Strip {
    @on(strip) == (old self).on(strip) + if lower == strip { amount } else { 0 }
  }

  if amount == 0 { return }
  if lower is some(strip) {
    @on_strips[strip.face][strip.index] += amount
  } else {
    @by_exits.get_or_insert(exit, 0) += amount
  }
}

// Its load is all that its strips bring, and it spills from where it's full.
fn stretch_adds_up(flow: StretchFlow, storm: Storm, arrivals: Arrivals) -> Bool {
  claim if result {
    flow.load == flow.strips.sum(strip => arrivals.on(strip))
      and flow.overflow == max(0, flow.load - flow.capacity)
  }

  var load = 0
  for strip in flow.strips {
    (arriving, step) =
      (arrivals.on_strips[strip.face][strip.index], storm.steps[strip.face][strip.index])
    held = min(load, flow.capacity)
    load += arriving
    if step.passed != min(load, flow.capacity) or step.spilled != held + arriving - step.passed {
      return false
    }
  }

  flow.load == load and flow.overflow == max(0, load - flow.capacity)
}

fn spout_adds_up(flow: SpoutFlow, storm: Storm, plan: Plan) -> Bool {
  load = storm.gutters.sum(gutter => gutter.stretches.sum(it => {
    if it.stretch.outlet() == flow.spout.id { it.load - it.overflow } else { 0 }
  }))

  flow.load == load
    and flow.overflow == max(0, load - plan.settings.downspout_capacity * centiliter)
}

// Lets the rain fall on a plan, and reports where it all goes.
import ./audit {
  adds_up, overflows_by_the_excess, spouts_get_what_is_held, stretches_get_what_falls,
}
import ./catchment { Strip, Survey, survey }
import ./fall { Stretch, is_well_laid }
import ./gutters { Gutter, follows_its_eaves, follows_its_fixtures, gutters_of, has_each_eave_once }
import ./house { House, is_clear_of_gaps }
import ./network { Flow, route }
import ./patches { caught_by }
import ./plan { Id, Plan }
import ./wiring {
  Exit, Spout, Wiring, are_spouts_of, run_down, stretch_capacity, strips_downstream, wire,
}

// The rain that one face catches, and how much of it gets to the ground by each exit.
pub type Account { pub readonly rain: Int, pub readonly landed: List<Flow> }
  claim @landed.sum() == @rain

// `load` is all the water that's sent to a stretch, including any that it can't hold. `strips` are
// the ones that drain into it, from its high end down.
pub data StretchFlow {
  stretch: Stretch,
  strips: List<Strip>,
  capacity: Flow,
  load: Int,
  overflow: Int,
}

pub type GutterFlow { pub readonly gutter: Gutter, pub readonly stretches: List<StretchFlow> }
  claim @stretches.size == @gutter.stretches.size
  claim every index, flow in @stretches { flow.stretch == @gutter.stretches[index] }
  claim every flow in @stretches { run_down(flow.strips, @gutter, flow.stretch) }

// `shares` has the part of the load that fell as rain on each face.
pub data SpoutFlow { spout: Spout, load: Int, overflow: Int, shares: List<Flow> }

// The water in one grid step of an eave: what it passes along, and what falls over its edge. Where
// a join took the eave away, all of it is spilled, into a valley.
pub data StepFlow { passed: Int, spilled: Int }

// The plan that it falls on is `house.plan`. `accounts` and `steps` have an item for each face.
pub data Storm {
  house: House,
  accounts: List<Account>,
  exits: List<Exit>,
  gutters: List<GutterFlow>,
  spouts: List<SpoutFlow>,
  steps: List<List<StepFlow>>,
}

// The storm's gutters are its house's, all of them, and each stretch slopes or is flagged.
pub spec fn shows_the_gutters(storm: Storm) -> Bool {
  has_each_eave_once(storm.gutters.map(flow => flow.gutter), storm.house)
    and every flow in storm.gutters {
      follows_its_eaves(flow.gutter, storm.house)
        and follows_its_fixtures(flow.gutter, storm.house.plan.faces)
        and every stretch in flow.gutter.stretches {
          is_well_laid(stretch, storm.house.plan.settings)
        }
    }
}

// No gutter or outlet is on a part of an eave that a join took away, and so no bracket is either,
// since each is inside its own piece.
pub proof fn nothing_hangs_in_a_gap(plan: Plan) {
  claim if storm_over(plan) returns storm {
    every flow in storm.gutters {
      every eave in flow.gutter.eaves {
        is_clear_of_gaps(eave.from, eave.from + eave.length, storm.house.surfaces[eave.face])
      }
    }
  }

  claim if storm_over(plan) returns storm {
    every flow in storm.spouts {
      every gap in storm.house.surfaces[flow.spout.face].gaps {
        not (gap.from <= flow.spout.at <= gap.to)
      }
    }
  }
}

pub fn storm_over(plan: Plan) -> Storm {
  // Every face's rain is counted exactly once at the ground. A patch catches one step of flow for
  // each millimeter of rain.
  claim result.house.plan == plan
  claim result.accounts.size == plan.faces.size
  claim every face, account in result.accounts {
    account.landed.sum() == caught_by(result.house.surfaces, face) * plan.settings.rainfall
  }

  claim shows_the_gutters(result)
  claim are_spouts_of(result.spouts.map(flow => flow.spout), result.house)

  // The loads that are shown agree with that. These hold because each storm is audited.
  claim if survey(result.house.surfaces) returns roofs {
    adds_up(result, plan, roofs) and stretches_get_what_falls(result, plan, roofs)
  }

  claim overflows_by_the_excess(result, plan) and spouts_get_what_is_held(result)

  house = House(plan)
  roofs = survey(house.surfaces)
  storm = surveyed_storm(house, roofs)
  if not adds_up(storm, plan, roofs) { panic("the loads don't add up") }
  storm
}

// The survey has to be of this house's roofs.
pub fn surveyed_storm(house: House, roofs: Survey) -> Storm {
  claim result.house == house
  claim result.accounts.size == roofs.open_patches.size
  claim every face, account in result.accounts {
    account.rain == roofs.open_patches[face].sum() * house.plan.settings.rainfall
  }

  claim shows_the_gutters(result)
  claim are_spouts_of(result.spouts.map(flow => flow.spout), result.house)

  plan = house.plan
  gutters = gutters_of(house)
  wiring = wire(house, gutters, roofs)
  rain = List.filled_by(roofs.open_patches.size, face => {
    rain_into(
      wiring.strip_nodes[face],
      roofs.open_patches[face],
      plan.settings.rainfall,
      wiring.node_count(),
    )
  })

  reached = route(wiring.channels, rain, wiring.node_count())
  accounts = List.filled_by(reached.size, face => Account {
    rain: roofs.open_patches[face].sum() * plan.settings.rainfall,
    landed: reached[face][wiring.channels.size..],
  })

  steps = wiring.strip_nodes.map(nodes => nodes.map(node => step_flow(wiring, reached, node)))
  Storm {
    house,
    accounts,
    exits: wiring.exits,
    gutters: gutters.map(gutter => gutter_flow(gutter, steps)),
    spouts: wiring.spouts.map(spout => spout_flow(wiring, reached, spout)),
    steps,
  }
}

// One face's rain, as it falls into each node of the network.
fn rain_into(nodes: [Size], patches: [Size], rainfall: Size, node_count: Size) -> List<Flow> {
  claim result.size == node_count and result.sum() == patches.sum() * rainfall

  var rain = List.filled(node_count, Flow(0))
  for strip, count in patches { rain[nodes[strip]] += count * rainfall }

  rain
}

fn step_flow(wiring: Wiring, reached: [List<Flow>], node: Size) -> StepFlow {
  load = reached.sum(water => water[node])
  passed = min(load, wiring.channels[node].capacity)
  StepFlow { passed, spilled: load - passed }
}

fn gutter_flow(gutter: Gutter, steps: [List<StepFlow>]) -> GutterFlow {
  claim result.gutter == gutter

  var stretches = List<StretchFlow>()
  for stretch in gutter.stretches {
    strips = strips_downstream(gutter, stretch)
    flows = strips.map(strip => steps[strip.face][strip.index])
    overflow = flows.sum(step => step.spilled)
    load = overflow + (flows.last()?.passed else 0)
    capacity = stretch_capacity(gutter, stretch)
    stretches.push(StretchFlow { stretch, strips, capacity, load, overflow })
  }

  GutterFlow { gutter, stretches }
}

fn spout_flow(wiring: Wiring, reached: [List<Flow>], spout: Spout) -> SpoutFlow {
  node = wiring.spout_node(spout.id)
  step = step_flow(wiring, reached, node)
  shares = reached.map(water => water[node])
  SpoutFlow { spout, load: shares.sum(), overflow: step.spilled, shares }
}

pub fn Storm.rain(self) -> Int { @accounts.sum(account => account.rain) }

// How much water gets to the ground by the exit at this position.
pub fn Storm.landed(self, exit: Size) -> Int { @accounts.sum(account => account.landed[exit]) }

// How much water gets to the ground over the side of a gutter, however many it spilled from before.
pub fn Storm.ground_overflow(self) -> Int {
  claim 0 <= result <= @rain()

  @landed(@exits.find(:overflow) else panic("every storm has that exit"))
}

pub fn Storm.spout(self, id: Id) -> SpoutFlow? { @spouts.first_where(flow => flow.spout.id == id) }

// The gutter that has the grid step which begins this far along a face's eave.
pub fn Storm.gutter_at(self, face: Size, at: Int) -> GutterFlow? {
  @gutters.first_where(flow => flow.gutter.is_at(face, at))
}

// Each piece of a face's eave may be on a gutter of its own. They're in order from the left.
pub fn Storm.gutters_on(self, face: Size) -> List<GutterFlow> {
  @gutters
    .filter(flow => flow.gutter.is_on(face))
    .sorted_by(flow => flow.gutter.eaves.first_where(eave => eave.face == face)?.from else 0)
}

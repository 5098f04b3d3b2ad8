import ./examples { Example }
import ./gutters { gutters_of }
import ./house { House }
import ./plan { Downspout, Lead, StockLength }
import ./samples { downspout, fitted, lean_to, plan_of }
import ./wiring { spouts_of }

test "offcuts are used up, but never joined to make a piece" {
  expect cuts_for([500, 700, 400], 400) == Cuts { length: 1600, lengths: 4, joints: 2 }
  expect cuts_for([250, 250, 250], 400) == Cuts { length: 750, lengths: 3, joints: 0 }
  expect cuts_for([0], 400) == Cuts { length: 0, lengths: 0, joints: 0 }
}

test "there's always enough, and never more than without offcuts" (
  straights: List<u16>,
  stock: StockLength,
) {
  cuts = cuts_for(straights.map(length => Int(length)), stock)
  expect cuts.lengths * stock >= cuts.length
  expect cuts.lengths <= straights.sum(length => Int(length).ceil_div(stock))
}

test "an L-shaped house has five outside corners and one inside" {
  plan = Example.bungalow.plan()
  [parts] = gutter_parts(plan, gutters_of(House(plan))) else panic("there's one size")
  expect (parts.outside_corners, parts.inside_corners, parts.stop_ends, parts.outlets)
    == (5, 1, 0, 3)

  // The sides are 7, 4, 7, 11, 14 and 7 m: nine whole lengths, four pieces of 3 m and one of 2.
  expect parts.cuts == Cuts { length: 5000, lengths: 14, joints: 8 }
}

test "a downspout stops at the roof below, and a pipe adds its own length" {
  upper = fitted(lean_to(1, 0, 0, 500, 400, 700), [downspout(3, 100)])
  var lower = Face { ..fitted(lean_to(2, 0, 200, 500, 200, 300), [downspout(4, 100)]), pitch: 45 }
  lower.fixtures[0].part = :downspout(Downspout { number: 4, lead: Lead { along: -30, out: 40 } })
  plan = plan_of([upper, lower])

  // The lower roof has risen by 195 cm under the upper downspout, which leaves 205 cm.
  expect downspout_parts(plan, spouts_of(House(plan))) == DownspoutParts {
    cuts: Cuts { length: 205 + 300 + 50, lengths: 3, joints: 1 },
    bends: 5,
    clips: 6,
    shoes: 2,
    drain_adapters: 0,
  }
}

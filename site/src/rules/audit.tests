import ./catchment { survey }
import ./examples { Example }
import ./storm { storm_over }

type Slip =
  | rainfall
  | spout_capacity
  | spout_load
  | spout_overflow
  | passed
  | spilled
  | landing
  | exits

test "a storm with one thing wrong doesn't add up" (slip: Slip) {
  var plan = Example.wet_corner.plan()
  var storm = storm_over(plan)
  roofs = survey(storm.house.surfaces)
  expect adds_up(storm, plan, roofs)

  match slip {
    :rainfall => plan.settings.rainfall += 1
    :spout_capacity => plan.settings.downspout_capacity = 100
    :spout_load => storm.spouts[0].load += 1
    :spout_overflow => storm.spouts[0].overflow += 1
    :passed => storm.steps[0][5].passed += 1
    :spilled => storm.steps[0][5].spilled += 1
    :landing => storm.spouts[1].spout.landing = :ground
    :exits => storm.exits.swap(2, 3)
  }

  expect not adds_up(storm, plan, roofs)
}

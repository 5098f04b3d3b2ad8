import ./plan { Downspout, Face, Lead }
import ./samples { downspout, fitted, high_point, lean_to, plan_of, window }
import ./storm { storm_over }

fn found(plan: Plan) -> List<Text> {
  problems_of(plan, storm_over(plan)).map(problem => {
    what = match problem.trouble {
      :overflows(_) => "overflows"
      :no_outlet(_) => "no outlet"
      :too_flat(_) => "too flat"
      :backs_up(_) => "backs up"
      :soaks(..) => "soaks"
      :drips_on(_) => "drips"
      :blocks(..) => "blocks"
    }

    "{what} at {problem.point.x}"
  })
}

const roof = lean_to(1, 0, 0, 1000, 400, 250)

fn with_path(face: Face, top: Int) -> Plan {
  path = Paving { id: 9, name: "Path", left: 0, top, right: 300, bottom: top + 100 }
  Plan { ..plan_of([face]), pavings: [path] }
}

test "each fault of a gutter is found where it is" {
  var plan = plan_of([fitted(roof, [downspout(2, 100), high_point(3, 900)])])
  expect found(plan) == ["no outlet at 955"]

  plan.faces[0].capacity = 24
  plan.settings.max_drop = 20
  plan.settings.downspout_capacity = 27
  expect found(plan)
    == ["too flat at 495", "overflows at 195", "no outlet at 955", "backs up at 100"]
}

test "a gutter that's exactly full doesn't overflow" {
  expect found(plan_of([Face { ..fitted(roof, [downspout(2, 100)]), capacity: 36 }])).is_empty()
}

test "an outlet soaks a path that's within its splash, unless it's drained or led away" {
  var face = fitted(roof, [downspout(2, 100)])
  expect found(with_path(face, 50)) == ["soaks at 105"]
  expect found(with_path(face, 60)).is_empty()

  face.fixtures[0].part = :downspout(Downspout { number: 1, is_drained: true })
  expect found(with_path(face, 0)).is_empty()
  face.fixtures[0].part = :downspout(Downspout { number: 1, lead: Lead { along: 250 } })
  expect found(with_path(face, 0)).is_empty()
  face.fixtures[0].part = :downspout(Downspout { number: 1, lead: Lead { out: 300 } })
  expect found(with_path(face, 300)) == ["soaks at 105"]
}

test "a bare eave soaks the path under it" {
  expect found(with_path(Face { ..roof, has_gutter: false }, 0)) == ["drips at 175"]
}

test "a downspout has to leave 20 cm beside a window" {
  expect found(plan_of([fitted(roof, [downspout(2, 440), window(3, 500, 100)])]))
    == ["blocks at 440"]
  expect found(plan_of([fitted(roof, [downspout(2, 430), window(3, 500, 100)])])).is_empty()
}

test "a pipe can block the window of another wall, but not one that's above its own eave" {
  wall = Face { ..lean_to(4, 0, -50, 1000, 400, 600), has_gutter: false }
  porch = fitted(roof, [downspout(2, 500)])
  expect found(plan_of([porch, fitted(wall, [window(5, 500, 100)])])) == ["blocks at 500"]
  expect found(plan_of([porch, fitted(wall, [window(5, 500, 100, sill: 350)])])).is_empty()
}

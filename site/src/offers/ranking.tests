import ../rules/plan { Face }
import ../rules/samples { Few, Several, downspout, fitted, hip_roof, lean_to, paved, plan_of }
import ../rules/storm { storm_over }
import ./gathering { gather_moves, gather_pipes, offers_for }

test "a pipe comes before a move that leaves the same, even one to a better place" {
  // Off the middle of the eave, the fuller stretch has less to spare.
  roof = Face { ..fitted(lean_to(1, 0, 0, 1000, 400, 250), [downspout(2, 100)]), capacity: 40 }
  [pipe, move] = offers_for(paved(plan_of([roof]), [(0, 0, 150, 500)])) else panic("there are two")
  expect pipe.is_pipe() and not move.is_pipe()
  expect move.cost < pipe.cost and move.left.is_empty() and pipe.left.is_empty()
}

test "a downspout that backs up is the same problem once it's moved round a corner" {
  var plan = plan_of(hip_roof())
  plan.settings.downspout_capacity = 10
  plan.faces[0].fixtures = [downspout(9, 500)]
  offers = offers_for(paved(plan, [(-100, 600, 1100, 700)])).filter(it => not it.is_new)
  [pipe, move] = offers else panic("there are two")
  expect pipe.is_pipe() and move.placement.seat.face != 1
  expect move.cost < pipe.cost and move.left.size == 1 and pipe.left.size == 1
}

test "pipes leave the other offers in their order, and only follow a move that does better" (
  first: Several,
  second: Several,
  capacity: Several,
  width: Few,
) {
  places = [10 + first * 20, 10 + second * 20]
  faces = List.filled_by(2, index => {
    shed = fitted(lean_to(1 + index, 0, index * 900, 500, 400, 250), [
      downspout(11 + index, places[index]),
    ])
    Face { ..shed, capacity: 10 + capacity }
  })

  paths = List.filled_by(
    2,
    it => (places[it] - 10, it * 900, places[it] + 10 + width * 50, it * 900 + 100),
  )
  storm = storm_over(paved(plan_of(faces), paths))
  offers = gather_moves(storm) + gather_pipes(storm)
  (order, by_cost) = (ranked(offers), offers.sorted_by(it => (it.left.size, it.cost)))
  expect order.size == offers.size
  expect order.filter(it => not it.is_pipe()) == by_cost.filter(it => not it.is_pipe())
  for index, offer in order {
    for later in order[index + 1..] {
      expect offer.left.size <= later.left.size
      if later.is_pipe() and later.placement.id == offer.placement.id {
        expect offer.left.size < later.left.size or spilled(offer) < spilled(later)
      }
    }
  }
}

test "problems that read the same are the same, even on two eaves that share a name" {
  // The move takes D9 round a corner, and the stretch that's too flat is then on another eave.
  var plan = plan_of(hip_roof().map(face => Face { ..face, name: "Roof" }))
  plan.settings.max_drop = 20
  plan.faces[0].fixtures = [downspout(9, 500)]
  offers = offers_for(paved(plan, [(-100, 600, 1100, 700)])).filter(it => not it.is_new)
  [pipe, move] = offers else panic("there are two")
  expect pipe.is_pipe() and move.cost < pipe.cost
  expect move.left.map(it => it.face).sorted() != pipe.left.map(it => it.face).sorted()
}

test "a channel passes what it can, and every source shares in the spill" {
  channels = [Channel { capacity: 60, next: 1, spill: 2 }]
  expect route(channels, [[90, 0, 0], [30, 0, 5]], 3) == [[90, 45, 45], [30, 15, 20]]
  expect route(channels, [[40, 0, 0], [20, 0, 0]], 3) == [[40, 40, 0], [20, 20, 0]]
}

test "what spills can overload the next channel" {
  channels = [
    Channel { capacity: 10, next: 2, spill: 1 },
    Channel { capacity: 30, next: 3, spill: 4 },
  ]
  expect route(channels, [[35, 0, 0, 0, 0], [0, 25, 0, 0, 0]], 5)
    == [[35, 25, 10, 15, 10], [0, 25, 0, 15, 10]]
}

test "rounding never takes a channel over or under its capacity" (
  amounts: List<u16>,
  capacity: u16,
) {
  reached = route([Channel { capacity, next: 1, spill: 2 }], amounts.map(it => [Flow(it), 0, 0]), 3)
  expect reached.sum(water => water[1]) == min(amounts.sum(it => Int(it)), capacity)
}

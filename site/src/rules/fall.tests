// Each stretch as its two places, its two depths and its fault.
fn profile(length: Size, between: [(Int, Role)], max_drop: Int = 50) -> List<Text> {
  ends = [(0, Role.end)] + between + [(Int(length), Role.end)]
  marks = ends.map(((at, role)) => Mark { at, role })
  lay_out(marks, Settings { fall: 3, max_drop }).map(stretch => {
    fault = stretch.fault?.name else "ok"
    "{stretch.start.at}-{stretch.end.at} {stretch.start.depth}>{stretch.end.depth} {fault}"
  })
}

test "a gutter falls from both ends to one downspout, and the stub is no steeper than it needs" {
  expect profile(1000, [(900, :outlet(1))]) == ["0-900 0>27 ok", "900-1000 27>24 ok"]
}

test "two downspouts share the gutter at its middle" {
  expect profile(1000, [(100, :outlet(1)), (810, :outlet(2))])
    == ["0-100 8>11 ok", "100-450 11>0 ok", "450-810 0>11 ok", "810-1000 11>5 ok"]
}

test "a high point moves the divide" {
  expect profile(1000, [(100, :outlet(1)), (200, :high_point(3)), (900, :outlet(2))])
    == ["0-100 0>3 ok", "100-200 3>0 ok", "200-900 0>21 ok", "900-1000 21>18 ok"]
}

test "a stretch with no downspout is flagged" {
  expect profile(500, []) == ["0-500 0>0 no_outlet"]
  expect profile(500, [(100, :outlet(1)), (300, :high_point(2))])
    == ["0-100 3>6 ok", "100-300 6>0 ok", "300-500 0>0 no_outlet"]
}

test "a stretch that would run off the fascia is flagged, and one that just fits isn't" {
  expect profile(1100, [(1000, :outlet(1))], max_drop: 30)[0] == "0-1000 0>30 ok"
  expect profile(1100, [(1010, :outlet(1))], max_drop: 30)[0] == "0-1010 0>30 too_flat"
}

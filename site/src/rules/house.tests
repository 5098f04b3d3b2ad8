import ./examples { Example }
import ./samples { Corners, drawn, with_main }

fn pieces(house: House, face: Size) -> List<(Int, Int)> {
  house.pieces_of(face).map(piece => (Int(piece.from), piece.to()))
}

fn outline(house: House, face: Size) -> Text {
  house.surfaces[face].outline.corners().map(it => "{it.x},{it.y}").join(" ")
}

// Each gap, and the face and the strip that get its water.
fn gaps(house: House, face: Size) -> List<Text> {
  house.surfaces[face].gaps.map(it => "{it.from}-{it.to} to {it.foot.face}:{it.foot.index}")
}

test "a wing's sides end in valleys at the eave, however far in they were drawn" {
  start = each(600, 300, 0)
  house = House(with_main([(:gable, (350, start), (850, 1250))]))
  expect outline(house, 2) == "850,1250 850,600 600,350 600,1250"
  expect outline(house, 3) == "350,600 350,1250 600,1250 600,350"
  expect pieces(house, 0) == [(0, 350), (850, 1200)] and pieces(house, 1) == [(0, 1200)]
  expect pieces(house, 2) == [(0, 650)] and pieces(house, 3) == [(600 - start, 1250 - start)]
  expect gaps(house, 0) == ["350-600 to 0:34", "600-850 to 0:85"]
}

test "where a wing is flush, the valley's water goes onto the wing's eave" {
  house = House(with_main([(:gable, (700, 300), (1200, 950))]))
  expect gaps(house, 0) == ["700-950 to 0:69", "950-1200 to 2:34"]
  expect gaps(house, 2) == ["350-650 to 2:34"] and gaps(house, 3) == ["0-300 to 3:30"]
}

test "a hip wing loses its back, and a short one has the shape that a long one would" {
  house = House(with_main([(:hip, (300, each(600, 400, 0)), (900, 800))]))
  expect house.surfaces[2..].map(it => it.is_gone) == [false, false, true, false]
  expect pieces(house, 4).is_empty()
  expect outline(house, 2) == "300,800 900,800 600,500 600,500"
  expect outline(house, 5) == "300,600 300,800 600,500 600,300"
}

test "a wing that was drawn first is over its host, and under what was drawn on it" {
  (wing, main): (Corners, Corners) =
    ((:gable, (350, 600), (850, 1250)), (:hip, (0, 0), (1200, 600)))
  house = House(drawn([wing, (:gable, (400, 1000), (1500, 1400)), main]))
  expect house.surfaces.map(it => it.is_raised) == List.filled(4, true) + List.filled(4, false)
}

test "the examples have no joins" (example: Example) {
  house = House(example.plan())
  expect house.joins.is_empty() and house.pieces.size == house.plan.faces.size
}

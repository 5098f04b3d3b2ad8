// Houses to start from. Each has a fault or two to find.
import json
import ./geometry { Side }
import ./plan { Downspout, Face, Fixture, Id, Opening, Paving, Plan, Settings }
import ./shape { Edge, Shape }

pub table Example | label: Str {
  wet_corner      | "House with a wet corner"
  bungalow        | "Bungalow with a valley"
  empty           | "Empty plot"
}

pub fn Example.plan(self) -> Plan {
  match self {
    :wet_corner => wet_corner()
    :bungalow => bungalow()
    :empty => Plan.empty()
  }
}

// Half of the main roof comes down on the kitchen, whose gutter was only meant for its own.
fn wet_corner() -> Plan {
  main = [
    face(1, "Main roof, south", shape(0, 700, :south, 1000, 350, :hip), [
      drained(20, 30, 1), window(21, 220), door(22, 500), window(23, 780),
    ]),
    face(2, "Main roof, east", shape(1000, 700, :east, 700, 350, :hip), [
      downspout(24, 110, 2),
      window(25, 380, sill: 400),
    ]),
    face(3, "Main roof, north", shape(1000, 0, :north, 1000, 350, :hip), [
      window(26, 250), window(27, 750),
    ]),
    face(4, "Main roof, west", shape(0, 0, :west, 700, 350, :hip), []),
  ]

  kitchen = face(5, "Kitchen", shape(1380, 650, :east, 600, 380), [
    downspout(28, 550, 3), door(29, 130), window(30, 290),
  ])
  store = face(6, "Log store", shape(1580, 230, :east, 230, 200), [downspout(31, 200, 4)])
  garage = [
    face(7, "Garage, south", shape(-560, 560, :south, 560, 240), [
      downspout(32, 40, 5),
      door(33, 290, width: 300),
    ]),
    face(8, "Garage, north", shape(0, 80, :north, 560, 240), [downspout(34, 530, 6)]),
  ]

  Plan {
    faces: main.map(it => Face { ..it, group: 1, height: 550 })
      + [
        Face { ..kitchen, height: 290, pitch: 14 },
        Face { ..store, height: 190, pitch: 14, capacity: 160 },
      ]
      + garage.map(it => Face { ..it, group: 7, height: 250 }),
    pavings: [
      Paving { id: 40, name: "Drive", left: -540, top: 560, right: -80, bottom: 950 },
      Paving { id: 41, name: "Front path", left: 440, top: 700, right: 560, bottom: 950 },
      Paving { id: 42, name: "Patio", left: 1380, top: 430, right: 1680, bottom: 780 },
    ],
    settings: Settings {},
  }
}

// One gutter goes all the way round, and the valley pours into its inside corner.
fn bungalow() -> Plan {
  faces = [
    face(1, "Bungalow, front", Shape { ..shape(0, 700, :south, 700, 350, :hip), right: :valley }, [
      downspout(20, 30, 1), window(21, 230), door(22, 520),
    ]),
    face(2, "Bungalow, side", Shape { ..shape(700, 700, :west, 400, 350, :hip), left: :valley }, [
      window(23, 210),
    ]),
    face(3, "Bungalow, wing", shape(700, 1100, :south, 700, 350, :hip), [
      window(24, 350, width: 240),
    ]),
    face(4, "Bungalow, east", shape(1400, 1100, :east, 1100, 350, :hip), [
      drained(25, 30, 2), window(26, 300), window(27, 800),
    ]),
    face(5, "Bungalow, back", shape(1400, 0, :north, 1400, 350, :hip), [
      window(28, 250),
      downspout(29, 640, 3),
      door(30, 700, width: 180),
      window(31, 1150),
    ]),
    face(6, "Bungalow, west", shape(0, 0, :west, 700, 350, :hip), [window(32, 350)]),
  ]

  Plan {
    faces: faces.map(it => Face { ..it, group: 1, height: 260 }),
    pavings: [
      Paving { id: 40, name: "Front path", left: 460, top: 700, right: 580, bottom: 1200 },
      Paving { id: 41, name: "Terrace", left: 450, top: -220, right: 950, bottom: 0 },
    ],
    settings: Settings { rainfall: 90 },
  }
}

fn shape(x: Int, y: Int, side: Side, length: Int, depth: Int, ends: Edge = :gable) -> Shape {
  Shape { x, y, side, length, depth, left: ends, right: ends }
}

fn face(id: Id, name: Str, outline: Shape, fixtures: List<Fixture>) -> Face {
  Face { id, group: id, name, shape: outline, height: 0, fixtures }
}

fn downspout(id: Id, at: Int, number: Id) -> Fixture {
  Fixture { id, at, part: :downspout(Downspout { number }) }
}

fn drained(id: Id, at: Int, number: Id) -> Fixture {
  Fixture { id, at, part: :downspout(Downspout { number, is_drained: true }) }
}

fn door(id: Id, at: Int, width: Int = 90) -> Fixture {
  Fixture { id, at, part: :opening(Opening { kind: :door, width, sill: 0, height: 210 }) }
}

fn window(id: Id, at: Int, width: Int = 120, sill: Int = 90) -> Fixture {
  Fixture { id, at, part: :opening(Opening { kind: :window, width, sill, height: 120 }) }
}

test "every example can be saved and read back" (example: Example) {
  expect plan.read_plan(json.encode(example.plan())) == example.plan()
}

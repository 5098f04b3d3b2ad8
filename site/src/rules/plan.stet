// Everything that the owner draws or enters. All else is worked out from a Plan.
import json { Json }
import ./geometry { Box, Coordinate, Point, grid, snap }
import ./shape { Shape, Wall }

pub const max_faces = 40
pub const max_rainfall = 300

// How far a pipe can carry a downspout's water, sideways or outward.
pub const max_lead = 800

pub type Id = Int where 0 <= it <= 1_000_000_000
pub type Height = Int where 0 <= it <= 2000
pub type Degrees = Int where 0 <= it <= 70

// In hundredths of a liter a second.
pub type Capacity = Int where 10 <= it <= 2000

// A downspout is the upright, and its pipe is what takes the water away from its foot. A Lead is
// where that pipe ends, measured from the place where the downspout hangs. With no pipe, it's zero.
pub data Lead is Json { along: Int = 0, out: Int = 0 }
  where -max_lead <= along <= max_lead and 0 <= out <= max_lead

// `number` is the 3 in "D3". One that's drained goes underground, whatever its lead says.
pub data Downspout is Json { number: Id, lead: Lead = Lead {}, is_drained: Bool = false }

pub table OpeningKind | label: Str {
  door                | "Door"
  window              | "Window"
}

pub OpeningKind is Json

// A door or a window. `sill` is how far its bottom is above the ground.
pub data Opening is Json { kind: OpeningKind, width: Height, sill: Height, height: Height }

pub type Part = downspout(Downspout) | high_point | opening(Opening)
pub Part is Json

// Something on an eave, on the wall below it, or in a gable. Its middle is `at` this far from the
// eave's left end, or in a gable, from the eave.
pub data Fixture is Json { key id: Id, at: Coordinate, part: Part, wall: Wall = :eave }

// A gable only has doors and windows.
fn Fixture.fits(self, shape: Shape) -> Bool {
  if @wall == :eave { return 0 < @at < shape.length }
  @part is :opening(_) and shape.has_wall(@wall) and 0 < @at <= shape.reach()
}

// The capacity of the piece of an eave that's `beside` one side of a wing. It goes by that side's
// id, and so stays with the piece as the wing is moved.
pub data PieceCapacity is Json { beside: Id, capacity: Capacity }

// Faces that were drawn as one roof share a `group`. `height` is that of the eave, and
// capacity.stet says what its gutter holds. Fixtures stay off the eave's very ends, so that none
// belongs to two eaves.
pub data Face is Json {
  key id: Id,
  group: Id,
  name: Text,
  shape: Shape,
  height: Height,
  pitch: Degrees = 30,
  has_gutter: Bool = true,
  capacity: Capacity = 90,
  piece_capacities: List<PieceCapacity> = [],
  fixtures: List<Fixture> = [],
} where fixtures.all(fixture => fixture.fits(shape))

// A path, a patio or any other paving that should stay dry.
pub data Paving is Json {
  key id: Id,
  name: Text,
  left: Coordinate,
  top: Coordinate,
  right: Coordinate,
  bottom: Coordinate,
} where left < right and top < bottom

// In millimeters an hour.
pub type Rainfall = Int where 0 <= it <= max_rainfall

// In millimeters of drop for each meter of gutter.
pub type Fall = Int where 1 <= it <= 20

// In millimeters.
pub type Drop = Int where 5 <= it <= 300

pub type Spacing = Int where 30 <= it <= 120
pub type StockLength = Int where 100 <= it <= 1200

// `max_drop` is how far a gutter can sink before it runs off the bottom of the fascia board.
// `pipe_stock` is for the downspouts as well as their pipes.
pub data Settings is Json {
  rainfall: Rainfall = 75,
  fall: Fall = 3,
  max_drop: Drop = 50,
  downspout_capacity: Capacity = 200,
  bracket_spacing: Spacing = 80,
  gutter_stock: StockLength = 400,
  pipe_stock: StockLength = 250,
}

pub data Plan is Json { faces: List<Face>, pavings: List<Paving>, settings: Settings }

pub fn Plan.empty() -> Plan { Plan { faces: [], pavings: [], settings: Settings {} } }

// Reads a plan that was saved, or returns none if the text isn't one.
pub fn read_plan(text: Str) -> Plan? {
  plan = try json.try_decode<Plan>(text)
  ids = plan.ids()
  if plan.faces.size <= max_faces and Set.of(ids).size == ids.size { plan } else { none }
}

fn Plan.ids(self) -> List<Id> {
  @faces.map(face => face.id)
    + @fixtures().map(fixture => fixture.id)
    + @pavings.map(paving => paving.id)
}

pub fn Plan.fixtures(self) -> List<Fixture> { @faces.flat_map(face => face.fixtures) }

// An id that no face, fixture or paving has.
pub fn Plan.fresh_id(self) -> Id { lowest_unused(@ids()) }

// It counts from 1, since a file may already use the highest number that there is.
pub fn lowest_unused(numbers: [Id]) -> Id {
  claim not numbers.has(result)

  taken = Set.of(numbers)
  var number: Id = 1
  while taken.has(number) { number += 1 }
  number
}

pub fn Plan.face(self, id: Id) -> Face? { @faces.first_where(face => face.id == id) }
pub fn Plan.paving(self, id: Id) -> Paving? { @pavings.first_where(paving => paving.id == id) }
pub fn Plan.fixture(self, id: Id) -> Fixture? { @fixtures().first_where(it => it.id == id) }

pub fn Plan.face_with(self, fixture_id: Id) -> Face? {
  @faces.first_where(face => face.fixtures.any(fixture => fixture.id == fixture_id))
}

// The smallest box that holds every roof and paving, or none if the plan is empty.
pub fn Plan.bounds(self) -> Box? {
  roofs = @faces.flat_map(face => face.shape.corners())
  Box.around(roofs + @pavings.flat_map(paving => paving.box().corners()))
}

// The height of the roof above a point of the plan.
pub fn Face.height_at(self, point: Point) -> Int {
  rise = F64(@shape.up(point)) * F64(@pitch).to_radians().tan()
  @height + rise.round().to_int_clamped(0, 100_000)
}

// The nearest place to `at` where a fixture can be.
pub fn Face.nearest_seat(self, at: Int, wall: Wall = :eave) -> Coordinate {
  snap(at).clamp(grid, @shape.frontage(wall).last)
}

pub fn Paving.box(self) -> Box {
  Box { left: @left, top: @top, right: @right, bottom: @bottom }
}

pub fn Downspout.label(self) -> Text { "D{@number}" }

pub fn Downspout.has_lead(self) -> Bool { not @is_drained and @lead != Lead {} }

pub fn Fixture.label(self) -> Text {
  match @part {
    :downspout(downspout) => "Downspout {downspout.label()}"
    :high_point => "High point"
    :opening(opening) => opening.kind.label
  }
}

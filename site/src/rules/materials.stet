// What to buy.
import ./brackets { brackets_on }
import ./geometry { grid }
import ./gutters { Gutter }
import ./plan { Face, Plan }
import ./wiring { Spout }

// A downspout's clips are no further apart than this.
const clip_spacing = 180

// `length` is how much is hung, `lengths` is how many stock lengths that's cut from, and `joints`
// is how many times two of them meet in a straight line.
pub data Cuts { length: Int, lengths: Int, joints: Int }

// The parts for all the gutters that have one capacity, since sizes can't be mixed.
pub data GutterParts {
  capacity: Int,
  cuts: Cuts,
  outside_corners: Int,
  inside_corners: Int,
  stop_ends: Int,
  outlets: Int,
  brackets: Int,
}

// The parts for all the downspouts and their pipes, which are cut from the same stock.
pub data DownspoutParts { cuts: Cuts, bends: Int, clips: Int, shoes: Int, drain_adapters: Int }

// Each straight is made of whole lengths and one shorter piece. The short pieces are cut longest
// first, each from the first offcut that's long enough.
pub fn cuts_for(straights: [Int], stock: Int) -> Cuts {
  var offcuts = List<Int>()
  for piece in straights.map(length => length % stock).sorted().reversed() {
    if piece == 0 { break }
    if offcuts.find_where(offcut => offcut >= piece) is some(index) {
      offcuts[index] -= piece
    } else {
      offcuts.push(stock - piece)
    }
  }

  Cuts {
    length: straights.sum(),
    lengths: straights.sum(length => length / stock) + offcuts.size,
    joints: straights.sum(length => max(0, length.ceil_div(stock) - 1)),
  }
}

pub fn gutter_parts(plan: Plan, gutters: [Gutter]) -> List<GutterParts> {
  var parts = List<GutterParts>()
  for capacity in Set.of(gutters.map(gutter => gutter.capacity).sorted()) {
    alike = gutters.filter(gutter => gutter.capacity == capacity)
    outside_corners =
      alike.sum(gutter => gutter.corners.count(at => turns_outside(plan.faces, gutter, at)))
    parts.push(GutterParts {
      capacity,
      cuts: cuts_for(alike.flat_map(straights), plan.settings.gutter_stock),
      outside_corners,
      inside_corners: alike.sum(gutter => gutter.corners.size) - outside_corners,
      stop_ends: 2 * alike.count(gutter => not gutter.is_loop),
      outlets: alike.sum(gutter => gutter.stretches.count(it => it.start.role.is_outlet())),
      brackets: alike.sum(gutter => {
        gutter.eaves.sum(eave => brackets_on(gutter, eave, plan.settings.bracket_spacing).size)
      }),
    })
  }

  parts
}

// The lengths from corner to corner. A loop may begin in the middle of one.
fn straights(gutter: Gutter) -> List<Int> {
  corners = gutter.corners.map(corner => Int(corner))
  breaks = if gutter.is_loop {
    corners + [corners[0] + gutter.length]
  } else {
    [0] + corners + [gutter.length]
  }

  List.filled_by(breaks.size - 1, index => breaks[index + 1] - breaks[index])
}

fn turns_outside(faces: [Face], gutter: Gutter, corner: Size) -> Bool {
  (before, after) = (gutter.strip((corner - grid).floor_mod(gutter.length)), gutter.strip(corner))
  faces[after.face].shape.side.out == faces[before.face].shape.side.along
}

// How much of a downspout hangs on the wall, from the eave to the ground or to the roof below.
pub fn downspout_height(faces: [Face], spout: Spout) -> Int {
  faces[spout.face].height - spout.mouth_height(faces)
}

pub fn pipe_length(spout: Spout) -> Int {
  if not spout.downspout.has_lead() { return 0 }
  F64(spout.downspout.lead.along).hypot(F64(spout.downspout.lead.out)).ceil().to_int_clamped()
}

// A downspout has two bends to get back to the wall, and a third if it has a pipe.
pub fn downspout_parts(plan: Plan, spouts: [Spout]) -> DownspoutParts {
  heights = spouts.map(spout => downspout_height(plan.faces, spout))
  drained = spouts.count(spout => spout.downspout.is_drained)
  DownspoutParts {
    cuts: cuts_for(heights + spouts.map(pipe_length), plan.settings.pipe_stock),
    bends: 2 * spouts.size + spouts.count(spout => spout.downspout.has_lead()),
    clips: heights.sum(height => height.ceil_div(clip_spacing) + 1),
    shoes: spouts.size - drained,
    drain_adapters: drained,
  }
}

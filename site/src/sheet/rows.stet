// The rows of the job sheet's tables.
import ../rules/brackets { brackets_on }
import ../rules/catchment { open_patches }
import ../rules/fall { Station }
import ../rules/gutters { Eave, Gutter }
import ../rules/materials {
  Cuts, GutterParts, downspout_height, downspout_parts, gutter_parts, pipe_length,
}
import ../rules/plan { Plan }
import ../rules/storm { GutterFlow, Storm, StretchFlow }
import ../rules/wiring { Exit, centiliter }
import ../wording { destination, eave_name, piece_name }
import ../words { area, decimal, exact_meters, flow, liters, meters }

pub type Rows = List<List<Text>>

// Each row is an item and how many to buy. Items that aren't needed are left out.
pub fn shopping_lists(storm: Storm) -> List<(Text, Rows)> {
  plan = storm.house.plan
  sizes = gutter_parts(plan, storm.gutters.map(it => it.gutter))
  var lists = sizes.map(parts => {
    (
      "Gutter that holds {flow(parts.capacity * centiliter)}",
      gutter_items(parts, plan.settings.gutter_stock),
    )
  })

  if storm.spouts.is_empty() { return lists }
  downspouts = downspout_parts(plan, storm.spouts.map(it => it.spout))
  lists.push(
    (
      "Pipe that takes {flow(plan.settings.downspout_capacity * centiliter)}",
      items([
        lengths(downspouts.cuts, plan.settings.pipe_stock),
        ("Couplers", downspouts.cuts.joints),
        ("Bends", downspouts.bends),
        ("Wall clips", downspouts.clips),
        ("Shoes", downspouts.shoes),
        ("Drain adapters", downspouts.drain_adapters),
      ]),
    )
  )

  lists
}

fn gutter_items(parts: GutterParts, stock: Int) -> Rows {
  items([
    lengths(parts.cuts, stock),
    ("Unions", parts.cuts.joints),
    ("Outside corners", parts.outside_corners),
    ("Inside corners", parts.inside_corners),
    ("Stop ends", parts.stop_ends),
    ("Outlets", parts.outlets),
    ("Brackets", parts.brackets),
  ])
}

fn lengths(cuts: Cuts, stock: Int) -> (Text, Int) {
  ("{exact_meters(stock)} m lengths, for {meters(cuts.length)}", cuts.lengths)
}

fn items(counted: List<(Text, Int)>) -> Rows {
  counted.filter(((_, count)) => count > 0).map(((item, count)) => [item, "{count}"])
}

pub fn downspout_rows(storm: Storm) -> Rows {
  plan = storm.house.plan
  storm.spouts.map(it => {
    spout = it.spout
    piece = storm.house.piece_at(spout.face, spout.at) else panic("a downspout is on a gutter")
    pipe = if spout.downspout.has_lead() { " + {meters(pipe_length(spout))}" } else { "" }
    [
      spout.downspout.label(),
      piece_name(storm.house, piece),
      meters(spout.at - piece.from),
      meters(downspout_height(plan.faces, spout)) + pipe,
      flow(it.load - it.overflow),
      destination(plan, spout),
    ]
  })
}

// The last row has the totals. Its two sides are added up separately.
pub fn water_rows(storm: Storm) -> Rows {
  var rows = List<List<Text>>(), all_patches = List<Size>()
  for index, account in storm.accounts {
    if storm.house.surfaces[index].is_gone { continue }
    patches = open_patches(storm.house.surfaces, index)
    rows.push([
      storm.house.plan.faces[index].name,
      area(patches),
      flow(account.rain),
      exits_taken(storm, account.landed.map(it => Int(it))),
    ])
    all_patches.extend(patches)
  }

  landed = List.filled_by(storm.exits.size, exit => storm.landed(exit))
  rows.push(["All the roofs", area(all_patches), flow(storm.rain()), "{flow(landed.sum())} in all"])
  rows
}

fn exits_taken(storm: Storm, amounts: [Int]) -> Text {
  var taken = List<Text>()
  for index, amount in amounts {
    if amount > 0 {
      taken.push("{liters(amount)} {exit_name(storm, storm.exits[index])}")
    }
  }

  taken.join(", ")
}

fn exit_name(storm: Storm, exit: Exit) -> Text {
  match exit {
    :overflow => "as overflow"
    :drip => "off a bare eave"
    :downspout(id) =>
      "by {storm.spout(id)?.spout.downspout.label() else panic("it's in the storm")}"
  }
}

pub fn stretch_rows(storm: Storm, gutter: GutterFlow) -> Rows {
  gutter.stretches.filter(it => it.stretch.length() > 0).map(it => {
    stretch = it.stretch
    is_leftward = stretch.start.role.is_outlet()
    high = if is_leftward { stretch.end } else { stretch.start }
    low = if is_leftward { stretch.start } else { stretch.end }
    [
      station_name(storm, gutter.gutter, high),
      station_name(storm, gutter.gutter, low),
      meters(stretch.length()),
      "{stretch.drop()} mm",
      flow(it.load),
      verdict(it),
    ]
  })
}

fn station_name(storm: Storm, gutter: Gutter, station: Station) -> Text {
  (eave, at) = gutter.locate(station.at)
  match station.role {
    :outlet(id) => storm.spout(id)?.spout.downspout.label() else panic("it's in the storm")
    :end => if station.at == 0 { "Left end" } else { "Right end" }
    :midway | :high_point(_) => "High point at {meters(at)} on {eave_name(storm.house, eave)}"
  }
}

fn verdict(it: StretchFlow) -> Text {
  match (it.stretch.fault, it.overflow > 0) {
    (some(:no_outlet), _) => "⚠ No downspout"
    (some(:too_flat), true) => "⚠ Too flat, and overflows"
    (some(:too_flat), false) => "⚠ Too flat"
    (none, true) => "⚠ Overflows"
    (none, false) => "{it.load * 100 / it.capacity}% full"
  }
}

pub fn bracket_rows(plan: Plan, gutter: Gutter, eave: Eave) -> Rows {
  face = plan.faces[eave.face]
  brackets_on(gutter, eave, plan.settings.bracket_spacing).map(bracket => {
    ["{decimal(bracket.at, 2)} m", "{bracket.depth} mm", "{bracket.height(face)} mm"]
  })
}

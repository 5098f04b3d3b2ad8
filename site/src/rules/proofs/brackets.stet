// That the brackets never make water climb.
part of brackets

// A bracket, the eave that it's on, and its place on the gutter.
pub data Hung { bracket: Bracket, eave: Eave, place: Int }

spec fn is_on_gutter(hung: Hung, gutter: Gutter) -> Bool {
  first_lap = hung.eave.start + hung.bracket.at
  gutter.eaves.has(hung.eave)
    and (hung.place == first_lap or hung.place == first_lap + gutter.length)
}

// Of any two brackets on a stretch, even with a corner between them, the one nearer the low end is
// no higher above the ground. One at the very top is an exception only if two marks share a place.
pub proof fn brackets_fall_round_corners(
  house: House,
  gutter: Gutter,
  spacing: Spacing,
  stretch: Stretch,
  upper: Hung,
  lower: Hung,
) {
  require follows_its_eaves(gutter, house) and gutter.stretches.has(stretch)
  require is_on_gutter(upper, gutter)
    and brackets_on(gutter, upper.eave, spacing).has(upper.bracket)
  require is_on_gutter(lower, gutter)
    and brackets_on(gutter, lower.eave, spacing).has(lower.bracket)
  require has_place(stretch, upper.place) and has_place(stretch, lower.place)
  require if upper.place < lower.place {
    stretch.start.depth <= stretch.end.depth
  } else {
    stretch.start.depth >= stretch.end.depth
  }

  require stretch.start.at < upper.place < stretch.end.at
    or every other in gutter.stretches { other.length() > 0 }
  claim upper.bracket.height(house.plan.faces[upper.eave.face])
    >= lower.bracket.height(house.plan.faces[lower.eave.face])

  is_on_its_stretch(gutter, stretch, upper)
  prove lower.bracket.depth >= on_the_line(stretch, lower.place)
  prove house.plan.faces[upper.eave.face].height == house.plan.faces[lower.eave.face].height
  if upper.place < lower.place { brackets_follow_the_fall(stretch, upper.place, lower.place) }
  if lower.place < upper.place { brackets_follow_the_fall(stretch, lower.place, upper.place) }
}

// Rounding never makes a hump: of two brackets on a stretch, the one nearer the low end is never
// the higher.
pub proof fn brackets_follow_the_fall(stretch: Stretch, left: Int, right: Int) {
  require stretch.start.at <= left < right <= stretch.end.at
  claim if stretch.start.depth <= stretch.end.depth {
    on_the_line(stretch, left) <= on_the_line(stretch, right)
  }

  claim if stretch.start.depth >= stretch.end.depth {
    on_the_line(stretch, left) >= on_the_line(stretch, right)
  }
}

proof fn is_on_its_stretch(gutter: Gutter, stretch: Stretch, hung: Hung) {
  require gutter.stretches.has(stretch) and has_place(stretch, hung.place)
  require is_on_gutter(hung, gutter) and 0 < hung.bracket.at < hung.eave.length
  require is_depth_of(
    gutter.stretches,
    hung.eave.start + hung.bracket.at,
    gutter.length,
    hung.bracket.depth,
  )
  require stretch.start.at < hung.place < stretch.end.at
    or every other in gutter.stretches { other.length() > 0 }
  claim hung.bracket.depth == on_the_line(stretch, hung.place)
}

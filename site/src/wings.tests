// Wings, from the tools to the job sheet.
import test_tabs { BrowserTab, css }
import ./acting {
  bought, click_at, drag, enter, headlines, hold, loads, offers, open_plan, rows, saved_plan,
}
import ./rules/geometry { Point }
import ./rules/plan { Plan }
import ./rules/roofs { add_roof }
import ./rules/samples { Corners, drawn, fitted_t, t_spouts, with_main, with_spouts }

with test_tabs

// The fittings that depend on how roofs join.
const fittings: List<Str> = ["Outside corners", "Inside corners", "Stop ends", "Outlets"]

fn spot_of(tab: BrowserTab, label: Str) -> (Int, Int)? {
  plan = saved_plan(tab)
  fixture = try plan.fixtures().first_where(it => it.label() == label)
  point = try plan.face_with(fixture.id)?.shape.point(fixture.at)
  (point.x, point.y)
}

test "a T is the same however far in its wing is drawn, and whichever roof is first" {
  set_time_limit(120s)
  main: Corners = (:gable, (0, 0), (1200, 600))
  wing: Corners = (:gable, (350, each(600, 300, 0)), (850, 1250))
  tab = open_plan(with_spouts(drawn(each([main, wing], [wing, main])), t_spouts))
  tab.reload()
  expect loads(tab) == "0.71 0.71 0.75" and tab.is_visible("2.18 L/s off the roofs")
  expect tab.is_visible("No problems at 75 mm/h")
  expect bought(tab, "Gutter", items: fittings)
    == ["32.0 m of 0.90, Inside corners 2, Stop ends 6, Outlets 3"]

  tab.click("Job sheet")
  areas = rows(tab, "Where the rain ends up", 4).map(row => row.split('|').list()[1].trim())
  expect areas.sorted() == ["104.5 m²", "19.4 m²", "19.4 m²", "29.8 m²", "36.0 m²"]

  tab.click("Plan")
  enter(tab, "Rainfall", "90")
  expect tab.texts(css(".finding small"))
    == List.filled(2, "It gets 0.85 L/s and holds 0.77, so 0.08 L/s goes over the edge.")
}

test "in an L of gables, the wing's gutter takes some of the main roof's water" {
  plan = with_main([(:gable, (700, 300), (1200, 950))])
  tab = open_plan(with_spouts(plan, [(690, 600), (1200, 940), (600, 0)]))
  expect loads(tab) == "0.78 0.34 0.75" and tab.is_visible("No problems at 75 mm/h")
  expect bought(tab, "Gutter", items: fittings)
    == ["26.0 m of 0.90, Inside corners 1, Stop ends 6, Outlets 3"]
  tab.press_in("Downspout D2", "enter")
  expect tab.texts(css(".sources li span"))
    == ["From Roof 1, south", "0.09 L/s", "From Roof 2, east", "0.25 L/s"]
  expect tab.has_text(css(".side-view"), "3.5 m of gutter")
}

test "one gutter goes right round an L of hips" {
  plan = drawn([(:hip, (0, 0), (1200, 600)), (:hip, (700, each(0, 300, 600)), (1200, 1100))])
  tab = open_plan(with_spouts(plan, [(10, 600), (1190, 0), (1190, 1100)]))
  expect loads(tab) == "0.85 0.66 0.51" and tab.is_visible("No problems at 75 mm/h")
  expect bought(tab, "Gutter", items: fittings)
    == ["46.0 m of 0.90, Outside corners 5, Inside corners 1, Outlets 3"]
  tab.click("Job sheet")
  expect not rows(tab, "Where the rain ends up", 4).any(row => row.starts_with("Roof 2, north"))
}

test "the middle of a U is measured from its own left end" {
  tab = open_plan(with_main([]))
  tab.click("Zoom out")
  for left in [100.0, 700.0] {
    tab.click("Gable roof")
    drag(tab, (left, 600.0), (left + 400.0, 800.0))
  }

  expect saved_plan(tab).faces[2..].map(face => face.shape.side) == [:east, :west, :east, :west]
  expect bought(tab, "Gutter", items: fittings) == ["24.0 m of 0.90, Inside corners 4, Stop ends 8"]

  for x in [600.0, 10.0, 1190.0] {
    tab.click("Downspout")
    click_at(tab, x, 600.0)
  }

  expect loads(tab) == "0.54 0.27 0.27"
  tab.press_in("Downspout D1", "enter")
  expect tab.value("From the left end") == "1.0"
  expect tab.has_text(css(".inspector"), "On Roof 1, south, piece 2.")
  tab.click("Job sheet")
  expect rows(tab, "Downspouts", 6)[0].starts_with("D1 | Roof 1, south, piece 2 | 1.0 m |")
  expect rows(tab, "Brackets on Roof 1, south, piece 2", 3).map(row => row.first_bytes(4))
    == ["0.10", "0.55", "1.00", "1.45", "1.90"]
}

test "water from above goes down the valley on its side of the wing's ridge" {
  var plan = fitted_t
  _ = add_roof(edit plan, :lean_to, Point { x: 400, y: 300 }, Point { x: 800, y: 400 })
  plan.faces[4].height = 700
  (x, expected) = each((790, "0.67 0.76 0.75 0.08"), (410, "0.76 0.67 0.75 0.08"))
  tab = open_plan(with_spouts(plan, [(x, 400)]))
  expect loads(tab) == expected and tab.is_visible("2.18 L/s off the roofs")
}

test "a roof that isn't joined is worked out as it's drawn, and a problem says why" {
  (from, to, why, length) = each(
    ((670, 600), (1170, 1250), "Roof 2 leaves only 0.3 m of the eave free.", "37.0"),
    (
      (300, 600),
      (910, 1250),
      "Roof 2 is too wide: it’s 6.1 m, and Roof 1 takes a wing of up to 6.0 m.",
      "37.0",
    ),
    ((350, -200), (850, 1250), "Roof 2 goes right through Roof 1.", "53.0"),
    ((0, 600), (1200, 1200), "The ridge of Roof 2 runs along the eave", "48.0"),
  )

  tab = open_plan(with_main([(:gable, from, to)]))
  expect headlines(tab).filter(it => it.contains("joined")) == ["Roof 2 isn't joined to Roof 1"]
  expect tab.texts(css(".finding small"))[0].starts_with(why)
  expect bought(tab, "Gutter", items: fittings) == ["{length} m of 0.90, Stop ends 8"]
}

test "a wing joins once it leaves 0.5 m, or is no wider than the span" {
  tab = open_plan(with_main([(:gable, (670, 600), (1170, 1250))]))
  for key in ["enter", "left", "left"] { tab.press_in("Roof 2, west", key) }
  expect not headlines(tab).any(it => it.contains("joined"))
    and bought(tab, "Gutter") == ["32.0 m of 0.90"]
  as_wide = with_main([(:gable, (300, 600), (900, 1250))])
  expect bought(open_plan(as_wide), "Gutter") == ["31.0 m of 0.90"]
}

test "a downspout goes round the inside corner, and a door in the wing keeps it away" {
  plan = with_main([(:gable, (350, each(600, 300)), (850, 1250))])
  tab = open_plan(with_spouts(plan, [(340, 600), (1190, 600), (600, 0)]))
  for key in ["enter", "right"] { tab.press_in("Downspout D1", key) }
  expect spot_of(tab, "Downspout D1") == (350, 610) and tab.value("From the left end") == "0.1"
  expect tab.has_text(css(".inspector"), "On Roof 2, west.")
  hold(tab, (350.0, 610.0), (340.0, 800.0))
  expect tab.texts(css(".dimensions")) == ["2.0 m from the left"]
  tab.point_at("Roof plan", 200.0, 610.0)
  tab.pointer_up()

  tab.click("Door")
  click_at(tab, 350.0, 650.0)
  expect spot_of(tab, "Door") == (350, 650)
  tab.press_in("Downspout D1", "enter")
  enter(tab, "From the left end", "0.4")
  expect headlines(tab).is_empty()
  enter(tab, "From the left end", "0.5")
  expect headlines(tab) == ["D1 passes in front of a door"]

  tab.click("Suggest a fix")
  expect not offers(tab).proposals.is_empty()
  tab.click("Use suggestion A")
  (x, y) = spot_of(tab, "Downspout D1") else panic("it's still there")
  expect y > 600 or x < 50
}

test "a place on a piece is typed from its own left end, and can't be past its right" {
  tab = open_plan(fitted_t)
  tab.press_in("Downspout D2", "enter")
  enter(tab, "From the left end", "3.5")
  expect tab.is_visible("From the left end has to be a number from 0.1 to 3.4 m.")
  enter(tab, "From the left end", "1")
  expect spot_of(tab, "Downspout D2") == (950, 600)
}

test "a face shows the gutter of each of its pieces, and a downspout just its own" {
  tab = open_plan(fitted_t)
  tab.press_in("Roof 1, south", "enter")
  expect tab.texts(css(".side-view h2"))
    == ["Roof 1, south, piece 1 and 1 more eave", "Roof 2, east and 1 more eave"]
  tab.press_in("Downspout D2", "enter")
  expect tab.texts(css(".side-view .eave-name")) == ["Roof 2, east", "Roof 1, south, piece 2"]
}

test "a wing leaves a downspout with no gutter, until it's moved" {
  tab = open_plan(with_spouts(with_main([]), t_spouts + [(600, 600)]))
  for _ in 0..4 { tab.click("Zoom out") }
  tab.click("Gable roof")
  drag(tab, (350.0, 600.0), (850.0, 1250.0))
  expect headlines(tab) == ["D4 has no gutter to drain"] and loads(tab) == "0.71 0.71 0.75"
  expect bought(tab, "Gutter", items: fittings)
    == ["32.0 m of 0.90, Inside corners 2, Stop ends 6, Outlets 3"]

  tab.click("Suggest a fix")
  expect offers(tab).proposals[0].starts_with("Move D4 to ")
  tab.click("Use suggestion A")
  expect tab.is_visible("No problems at 75 mm/h") and tab.count(css("#plot .load")) == 4
}

fn with_stranded() -> Plan {
  var plan = with_spouts(with_main([]), t_spouts + [(600, 600)])
  _ = add_roof(edit plan, :gable, Point { x: 350, y: 600 }, Point { x: 850, y: 1250 })
  plan
}

test "parting the roofs puts all back as it was, and Undo joins them again" {
  tab = open_plan(with_stranded())
  tab.press_in("Roof 2, west", "enter")
  if each(true, false) {
    hold(tab, (450.0, 1000.0), (450.0, 1100.0))
    expect loads(tab).ends_with(" 0.37")
    tab.pointer_up()
  } else {
    enter(tab, "Eave height", "2.6")
  }

  expect loads(tab).ends_with(" 0.37")
  expect bought(tab, "Gutter", items: fittings) == ["37.0 m of 0.90, Stop ends 8, Outlets 4"]
  tab.click("Undo")
  expect headlines(tab) == ["D4 has no gutter to drain"] and saved_plan(tab) == with_stranded()
}

test "a downspout with no gutter can be dragged, typed or deleted, but not put back" {
  tab = open_plan(with_stranded())
  expect tab.texts(css("#plot .spout.idle")) == ["D4"]
  tab.click(css(".finding"))
  enter(tab, "From the left end", "5")
  expect tab.is_visible("Two roofs join there, so there’s no gutter.") and tab.is_disabled("Undo")
  match each(0..3) {
    0 => drag(tab, (600.0, 600.0), (900.0, 610.0))
    1 => enter(tab, "From the left end", "9")
    else => tab.click("Delete")
  }

  expect tab.is_visible("No problems at 75 mm/h")
  expect spot_of(tab, "Downspout D4") is none | some((900, 600))
}

test "the plan shows the valleys, and the color of the downspout that each side's water goes to" {
  main: Corners = (:gable, (0, 0), (1200, 600))
  wing: Corners = (:gable, (700, 300), (1200, 950))
  tab = open_plan(with_spouts(drawn(each([main, wing], [wing, main])), [(690, 600), (1200, 940)]))
  expect tab.attribute(css("#plot .faces-west .shade"), "points")
    == "700,600 700,950 950,950 950,350"
  expect tab.attribute(css("#plot .faces-south .tint-2"), "points")
    == "950,600 1200,600 1200,300 950,300"
  expect tab.count(css("#plot .faces-south ~ .faces-west")) == 1

  // The wing was drawn over the first of these spots, and not over the second.
  for (x, y, side) in [(750.0, 400.0, "south"), (900.0, 500.0, "west")] {
    click_at(tab, x, y)
    expect tab.value("Name").ends_with(side)
  }
}

fn names(tab: BrowserTab) -> List<Text> {
  tab.texts(css("#plot .name")).map(name => name.replace(", ", "")).sorted()
}

test "every name is shown, and the main roof's is clear of the wing" {
  tab = open_plan(fitted_t)
  expect names(tab) == ["Roof 1north", "Roof 1south", "Roof 2east", "Roof 2west"]
  name = tab.bounding_box(css("#plot .name", showing: "Roof 1, south"))
  wing = tab.bounding_box(css("#plot .faces-west .shade"))

  // Its bottom right corner is above the valley, which goes up from the wing's left at 45 degrees.
  expect (name.x + name.width) + (name.y + name.height) < wing.x + wing.width + wing.y
}

test "a hip end that's gone isn't drawn, but the arrows go on moving one that's selected" {
  tab = open_plan(drawn([(:hip, (0, 0), (1200, 600)), (:hip, (300, 610), (900, 800))]))
  for key in ["enter", "up"] { tab.press_in("Roof 2, north", key) }
  expect tab.count(css("#plot .roof")) == 7 and names(tab).size == 7
  tab.press("down")
  expect tab.count(css("#plot .roof")) == 8
}

test "the arrows go on moving a wing that was drawn first, as it joins and parts" {
  tab = open_plan(drawn([(:gable, (350, 610), (850, 1250)), (:gable, (0, 0), (1200, 600))]))
  tab.press_in("Roof 1, west", "enter")
  for (key, gutters) in [("up", 3), ("down", 4), ("up", 3)] {
    tab.press(key)
    expect tab.count(css("#plot .gutter-bed")) == gutters
  }
}

test "Help explains wings and their limits" {
  tab = open_plan(fitted_t)
  tab.click("Help")
  expect tab.is_visible("Wings") and tab.has_text(css(".help"), "twice a lean-to’s depth")
}

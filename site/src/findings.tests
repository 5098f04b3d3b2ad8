import test_tabs { css, open_tab }
import ./acting { drag, enter, first_loads, headlines, loads, not_joined, open_plan, saved_plan }
import ./rules/plan { Downspout, Face, Paving }
import ./rules/samples {
  downspout, fitted, fitted_unjoined_l, high_point, hung, lean_to, plan_of, unjoined_t, window,
}

with test_tabs

test "the example's two problems are listed, and flagged on the plan" {
  tab = open_tab("/")
  expect headlines(tab) == ["Kitchen overflows its gutter", "D5 soaks Drive"]
  expect tab.texts(css(".flag")) == ["1", "2"]

  // The stretch gets 35 + 20.9 m² of the house's 124.28.
  expect tab.is_visible("It gets 1.16 L/s and holds 0.90, so 0.26 L/s goes over the edge.")
  expect tab.is_visible("2.59 L/s off the roofs")
}

test "the kitchen's gutter copes with 57 mm an hour, and not with 58" {
  tab = open_tab("/")
  enter(tab, "Rainfall", "57")
  expect headlines(tab) == ["D5 soaks Drive"]
  tab.type("Rainfall slider", "58")
  expect tab.is_visible("It gets 0.90 L/s and holds 0.90, so <0.01 L/s goes over the edge.")
  expect tab.value("Rainfall") == "58"
}

test "a rainfall that makes no sense is put back" {
  tab = open_tab("/")
  for typed in ["", "lots", "-5", "301"] {
    enter(tab, "Rainfall", typed)
    expect tab.value("Rainfall") == "75" and loads(tab) == first_loads
  }

  expect tab.is_visible("Rainfall has to be a number from 0 to 300 mm/h.")
}

test "piping the water off the drive, in lighter rain, leaves no problems" {
  tab = open_tab("/")
  enter(tab, "Rainfall", "50")
  tab.click(css(".finding", showing: "D5"))
  tab.hover(css(".knob"))
  tab.pointer_down()
  tab.point_at("Roof plan", -620.0, 600.0)
  tab.pointer_up()
  expect tab.is_visible("No problems at 50 mm/h")
}

test "each other kind of problem has its own words" {
  long = fitted(lean_to(1, 0, 0, 2200, 300, 250), [
    downspout(2, 100), window(3, 100, 90), high_point(4, 2100),
  ])
  var plan = plan_of([long, Face { ..lean_to(5, 0, 600, 300, 200, 250), has_gutter: false }])
  plan.settings.downspout_capacity = 50
  plan.pavings.push(Paving { id: 6, name: "Steps", left: 0, top: 600, right: 100, bottom: 700 })
  expect open_plan(plan).texts(css(".finding strong, .finding small")) == [
    "Face 1 has a stretch that’s too flat",
    "Its 20.0 m need a drop of 60 mm, and the fascia has room for 50.",
    "Face 1 has a stretch with no downspout",
    "1.0 m of gutter has nowhere to drain.",
    "D2 backs up",
    "It gets 0.63 L/s and takes 0.50.",
    "D2 passes in front of a window",
    "A pipe needs 20 cm of wall beside an opening.",
    "Face 5 drips on Steps",
    "This eave has no gutter.",
  ]
}

test "a downspout that comes down indoors is on the plan, in the list and on the job sheet" {
  tab = open_plan(fitted_unjoined_l(10))
  expect loads(tab) == "0.75 0.44 0.34 0.34"
  expect headlines(tab) == not_joined + ["D4 comes down inside Roof 1, south"]
  expect (tab.attribute(css(".flag", showing: "3"), "transform") else "").starts_with(
    "translate(700 310)"
  )

  tab.click(css(".finding", showing: "D4"))
  enter(tab, "From the left end", "3.1")
  expect headlines(tab) == not_joined
  enter(tab, "From the left end", "2.9")
  expect headlines(tab) == not_joined + ["D4 comes down inside Roof 1, south"]
  tab.click("Into a drain")
  expect headlines(tab) == not_joined + ["D4 comes down inside Roof 1, south"]
  expect not tab.is_visible("No problems at 75 mm/h")

  tab.click("Job sheet")
  expect tab.texts(css(".sheet .alert strong"))[2..] == ["D4 comes down inside Roof 1, south."]
  expect tab.texts(css(".sheet .flag")) == ["1", "2", "3"]
}

test "a downspout that's piped indoors is flagged where it empties, unless it's drained" {
  tab = open_plan(fitted_unjoined_l(640))
  tab.press_in("Downspout D2", "enter")
  enter(tab, "Piped outward", "1.0")
  enter(tab, "Piped to the right", "2.0")
  expect headlines(tab) == not_joined
  enter(tab, "Piped to the right", "4.5")
  expect headlines(tab) == not_joined + ["D2 empties inside Roof 2, west"]
  expect (tab.attribute(css(".flag", showing: "3"), "transform") else "").starts_with(
    "translate(805 705)"
  )
  tab.click("Into a drain")
  expect headlines(tab) == not_joined
}

test "a downspout is inside an unjoined roof that's as high or higher, and empties onto a lower one" {
  inside = "D1 comes down inside Roof 2, west"
  tab = open_plan(hung(unjoined_t, "Roof 1, south", 500, Downspout { number: 1 }))
  expect headlines(tab).has(inside)
  tab.press_in("Roof 2, west", "enter")
  enter(tab, "Eave height", "6.0")
  expect headlines(tab).has(inside)
  enter(tab, "Eave height", "2.6")
  expect not headlines(tab).any(headline => headline.contains("inside"))
  tab.press_in("Downspout D1", "enter")
  expect tab.is_visible("0.75 L/s onto Roof 2, west")
}

test "moving a roof over a downspout puts it indoors" {
  var plan = fitted_unjoined_l(640)
  for index in 2..4 {
    plan.faces[index] = Face { ..plan.faces[index], group: 2, height: 530 }
  }

  tab = open_plan(plan)
  expect tab.is_visible("No problems at 75 mm/h")
  tab.press_in("Roof 2, west", "enter")
  drag(tab, (850.0, 750.0), (250.0, 750.0))
  expect headlines(tab) == ["D2 comes down inside Roof 2, east"]
}

test "a slide of the rainfall is saved, as one step to undo" {
  tab = open_tab("/")
  slider = tab.bounding_box("Rainfall slider")
  tab.point_at("Rainfall slider", slider.width / 4.0, slider.height / 2.0)
  tab.pointer_down()
  for share in [0.5, 0.75, 1.2] { tab.point_at("Rainfall slider", slider.width * share, 5.0) }
  tab.pointer_up()
  expect saved_plan(tab).settings.rainfall == 300
  tab.click("Undo")
  expect tab.value("Rainfall") == "75" and tab.is_disabled("Undo")
}

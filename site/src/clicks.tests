// A click in the side panel, while an entry is still in its field.
import test_tabs { BrowserTab, css, open_tab, wait }
import ./acting { Pointer, headlines, open_for, saved_plan }
import ./rules/plan { Downspout, Lead }

with test_tabs

test "one click on Suggest a fix takes the rainfall that was typed, and suggests for that storm" {
  tab = open_tab("/")
  tab.type("Rainfall", "120")
  tab.click("Suggest a fix")
  wait(1s)
  expect saved_plan(tab).settings.rainfall == 120 and headlines(tab).size > 2
  expect tab.texts(css(".offer .letter")) == ["A", "B", "C"]
}

test "one click on Close takes the capacity that was typed, and closes the details" {
  tab = open_tab("/")
  tab.press_in("Kitchen", "enter")
  tab.type("Gutter capacity", "1.6")
  tab.click("Close")
  expect tab.is_visible("Every gutter")
  tab.press_in("Kitchen", "enter")
  expect tab.value("Gutter capacity") == "1.60"
}

// It's pressed and let go in one place, whatever has become of the target by then.
fn press(tab: BrowserTab, pointer: Pointer, target: Str) {
  box = tab.bounding_box(target)
  if pointer == :finger {
    tab.finger_down(target, box.width / 2.0, box.height / 2.0)
    tab.finger_up()
  } else {
    tab.hover(target)
    tab.pointer_down()
    wait(200ms)
    tab.pointer_up()
  }
}

type Control =
  | slider
  | problem
  | suggest
  | close_suggestions
  | delete
  | close
  | switch
  | switch_label
  | field
  | field_label
  | choice

// The entry mends the first problem, so all that's below it moves up.
test "each kind of control acts on the press that takes an entry" {
  set_time_limit(300s)
  (pointer, control) = (each(Pointer.all), each(Control.all))
  tab = open_for(pointer)
  if control == :close_suggestions { tab.click("Suggest a fix") }
  tab.press_in("Garage, north", "enter")
  tab.type("Rainfall", "50")
  if control == :slider {
    tab.press_in("Kitchen", "enter")
    tab.type("Gutter capacity", "2")
  }

  press(tab, pointer, match control {
    :slider => "Rainfall slider"
    :problem => css(".finding", showing: "D5 soaks Drive")
    :suggest => "Suggest a fix"
    :close_suggestions => "Close suggestions"
    :delete => "Delete"
    :close => "Close"
    :switch => "Has a gutter"
    :switch_label => css("label", text: "Has a gutter")
    :field => "Name"
    :field_label => css(".inspector .muted", text: "L/s")
    :choice => "Typical gutter"
  })

  plan = saved_plan(tab)
  expect plan.settings.rainfall == if control == :slider { 150 } else { 50 }
  expect match control {
    :slider => plan.faces[4].capacity == 200
    :problem => tab.texts(css(".inspector h2")) == ["Downspout D5"]
    :suggest => tab.is_visible("Close suggestions")
    :close_suggestions => tab.is_visible("Suggest a fix")
    :delete => plan.faces.size == 7
    :close => tab.is_visible("Every gutter")
    :switch | :switch_label => not plan.faces[7].has_gutter
    :field => tab.is_focused("Name")
    :field_label => tab.is_focused("Gutter capacity")
    :choice => tab.is_focused("Typical gutter")
  }
}

test "a switch doesn't undo what was typed for the same downspout" {
  pointer = each(Pointer.all)
  tab = open_for(pointer)
  tab.press_in("Downspout D5", "enter")
  tab.type("Piped to the right", "-1.2")
  press(tab, pointer, "Into a drain")
  expect saved_plan(tab).fixture(32)?.part
    == :downspout(Downspout { number: 5, lead: Lead { along: -120 }, is_drained: true })
}

test "a problem that's pushed down the list is still the one that's chosen" {
  pointer = each(Pointer.all)
  tab = open_for(pointer)
  tab.type("Rainfall", "200")
  press(tab, pointer, css(".finding", showing: "Kitchen overflows"))
  expect not headlines(tab)[0].starts_with("Kitchen") and tab.value("Name") == "Kitchen"
}

test "a press does nothing if the entry does away with its control" {
  set_time_limit(120s)
  pointer = each(Pointer.all)
  target = each(css(".finding", showing: "Kitchen overflows"), "Suggest a fix", "Use suggestion A")
  tab = open_for(pointer)
  if target == "Use suggestion A" {
    tab.click("Suggest a fix")
    wait(1s)
  }

  // Without D5, the kitchen is the only problem, and Suggest a fix goes when it does.
  if target == "Suggest a fix" {
    tab.press_in("Garage, south", "enter")
    tab.click("Delete")
  }

  tab.type("Rainfall", "50")
  press(tab, pointer, target)
  expect saved_plan(tab).settings.rainfall == 50 and tab.is_visible("Every gutter")
  tab.click("Undo")
  expect tab.value("Rainfall") == "75"
  expect tab.is_visible("Close suggestions") == (target == "Use suggestion A")
}

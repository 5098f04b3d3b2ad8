// What the page tests do and read again and again.
import json
import test_tabs { BrowserTab, css, open_blank_tab, wait }
import ./rules/plan { Plan, read_plan }

const plot = "Roof plan"

// These take the plan's own coordinates, in centimeters.
pub fn hold(tab: BrowserTab, from: (F64, F64), to: (F64, F64)) {
  tab.point_at(plot, from.0, from.1)
  tab.pointer_down()
  tab.point_at(plot, to.0, to.1)
}

pub fn drag(tab: BrowserTab, from: (F64, F64), to: (F64, F64)) {
  hold(tab, from, to)
  tab.pointer_up()
}

pub fn click_at(tab: BrowserTab, x: F64, y: F64) {
  tab.point_at(plot, x, y)
  tab.pointer_down()
  tab.pointer_up()
}

// The liters a second that are written beside each downspout, in the order that they were added.
pub fn loads(tab: BrowserTab) -> Text {
  tab.texts(css("#plot .load text")).map(text => text.replace(" L/s", "")).join(" ")
}

// At 75 mm an hour, 48 m² shed a liter a second. D1 and D2 each have 35 m² of the main roof. D3
// gets the 0.90 that the kitchen's gutter holds, and 1.9 m² from beyond it. D4 gets that, the log
// store's 4.6 m², and 4.94 m² of overflow. The garage has 13.44 m² a side.
pub const first_loads = "0.73 0.73 0.94 1.14 0.28 0.28"

pub fn open_plan(plan: Plan) -> BrowserTab {
  tab = open_blank_tab()
  tab.store(:local, "gutter-plan", json.encode(plan))
  tab.visit("/")
  tab
}

pub type Pointer = mouse | finger

// Opens the example on a screen that's worked by this pointer.
pub fn open_for(pointer: Pointer) -> BrowserTab {
  tab = open_blank_tab()
  if pointer == :finger { tab.add_touch_screen() }
  tab.visit("/")
  tab
}

pub fn saved_plan(tab: BrowserTab) -> Plan {
  read_plan(tab.stored(:local, "gutter-plan") else "") else panic("no plan is saved")
}

pub fn enter(tab: BrowserTab, field: Str, text: Str) {
  tab.type(field, text)
  tab.press("enter")
}

pub fn headlines(tab: BrowserTab) -> List<Text> { tab.texts(css(".finding strong")) }

// What's always listed for `unjoined_l`, whose arm is two lean-tos.
pub const not_joined: List<Text> = [
  "Roof 2, east isn't joined to Roof 1",
  "Roof 2, west isn't joined to Roof 1",
]

// The rows of one of the job sheet's tables.
pub fn rows(tab: BrowserTab, label: Str, columns: Size) -> List<Text> {
  cells = tab.texts(css("table[aria-label=\"{label}\"] tbody td"))
  List.filled_by(cells.size / columns, row => cells[row * columns..(row + 1) * columns].join(" | "))
}

// What the job sheet buys of "Gutter" or of "Pipe", with a line for each size, such as "32.0 m of
// 0.90". It goes on to count each of the `items` that's listed, as in ", Stop ends 6".
pub fn bought(tab: BrowserTab, goods: Str, items: [Str] = []) -> List<Text> {
  tab.click("Job sheet")
  titles = tab.texts(css(".shopping thead th")).filter(title => title.starts_with(goods))
  lines = titles.map(title => {
    listed = rows(tab, title, 2).map(row => row.split_text(" | "))
    [_, _, _, size, _] = title.words().list() else panic("it's like Pipe that takes 2.00 L/s")
    (_, some(length)) = listed[0][0].cut_text(", for ") else panic("the lengths come first")
    counts = items.filter_map(item => {
      row = try listed.first_where(it => it[0].starts_with(item))
      ", {item} {row[1]}"
    })

    "{length} of {size}{counts.join("")}"
  })

  tab.click("Plan")
  lines
}

// What each offer would do, and what that would leave.
pub data Offered { proposals: List<Text>, outlooks: List<Text> }

// Waits for the search, and reads the offers in their order.
pub fn offers(tab: BrowserTab) -> Offered {
  wait(1s)
  Offered { proposals: tab.texts(css(".offer strong")), outlooks: tab.texts(css(".offer small")) }
}

import test_tabs { BrowserTab, css, open_tab }
import ./acting { hold }

with test_tabs

fn captions(tab: BrowserTab) -> List<Text> { tab.texts(css(".side-view .slope text")) }

test "the side view starts on the gutter that overflows, and follows a drag" {
  tab = open_tab("/")
  expect tab.texts(css(".side-view h2")) == ["Kitchen"]
  expect captions(tab) == ["17 mm in 5.5 m →"]
  hold(tab, (1380.0, 100.0), (1380.0, 450.0))
  expect captions(tab) == ["6 mm in 2.0 m →", "← 12 mm in 4.0 m"]
}

test "a loop is unfolded, and its short stretches drop as far as the long ones that they meet" {
  tab = open_tab("/")
  tab.press_in("Downspout D1", "enter")
  expect tab.texts(css(".side-view h2")) == ["Main roof"]
  expect captions(tab)
    == ["35 mm in 11.6 m →", "← 35 mm in 5.4 m", "35 mm in 5.4 m →", "← 35 mm in 11.6 m"]
}

test "the gutter is drawn lowest at its downspout" {
  tab = open_tab("/")
  brackets = tab.bounding_boxes(css(".side-view .bracket"))
  outlet = tab.bounding_box(css(".side-view .pipe circle"))
  lowest = brackets.max_by(box => box.y.sort_key()) else panic("there are brackets")
  expect brackets.size == 9
  expect (lowest.x + lowest.width / 2.0).is_near(outlet.x + outlet.width / 2.0, 1.0)
}

test "the kitchen's door is drawn to scale on its wall" {
  tab = open_tab("/")
  wall = tab.bounding_box(css(".side-view .wall"))
  door = tab.bounding_box(css(".side-view .door"))

  // The wall is 6 m by 2.9, and the door is 0.9 m by 2.1, and starts 0.85 m along it.
  expect ((door.x - wall.x) / wall.width * 6.0).is_near(0.85, 0.03)
  expect (door.width / wall.width * 6.0).is_near(0.9, 0.03)
  expect (door.height / wall.height * 2.9).is_near(2.1, 0.03)
}

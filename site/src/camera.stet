// Which part of the plan is on the screen.
import extra/gestures { Motion }
import ./rules/geometry { Box, Point, max_coordinate }
import ./rules/plan { Plan }

const min_width = 300.0
const max_width = 30_000.0

// A rectangle of the plan, by its middle and its size. All of it is shown, as large as will fit.
pub data Camera { x: F64, y: F64, width: F64, height: F64 }

// The size of the drawing on the screen, in pixels.
pub data Frame { width: F64, height: F64 }

pub fn Camera.fitting(plan: Plan) -> Camera {
  box = plan.bounds() else Box { left: 0, top: 0, right: 1800, bottom: 1100 }
  Camera {
    x: F64(box.left + box.right) / 2.0,
    y: F64(box.top + box.bottom) / 2.0,
    width: F64(box.width()) * 1.04 + 220.0,
    height: F64(box.height()) * 1.04 + 220.0,
  }
}

pub fn Camera.view_box(self) -> Text {
  "{@x - @width / 2.0} {@y - @height / 2.0} {@width} {@height}"
}

// How many centimeters one pixel is.
pub fn Camera.pixel(self, frame: Frame) -> F64 {
  max(@width / max(frame.width, 1.0), @height / max(frame.height, 1.0))
}

pub fn Camera.point_under(self, x: F64, y: F64, frame: Frame) -> Point {
  pixel = @pixel(frame)
  Point {
    x: on_plot(@x + (x - frame.width / 2.0) * pixel),
    y: on_plot(@y + (y - frame.height / 2.0) * pixel),
  }
}

fn on_plot(position: F64) -> Int {
  position.round().to_int_clamped(-max_coordinate, max_coordinate)
}

// Pans and zooms, so that what was under the gesture stays under it.
pub fn Camera.follow(edit self, motion: Motion, frame: Frame) {
  (across, down) = (motion.x - frame.width / 2.0, motion.y - frame.height / 2.0)
  before = @pixel(frame)
  shrink = (@width / motion.scale).clamp(min_width, max_width) / @width
  @width *= shrink
  @height *= shrink
  @x += (across - motion.dx) * before - across * before * shrink
  @y += (down - motion.dy) * before - down * before * shrink
}

test "the point under a gesture stays under it" {
  frame = Frame { width: 800.0, height: 600.0 }
  var camera = Camera { x: 500.0, y: 500.0, width: 1600.0, height: 600.0 }
  expect camera.point_under(100.0, 100.0, frame) == Point { x: -100, y: 100 }
  camera.follow(Motion { x: 130.0, y: 90.0, dx: 30.0, dy: -10.0, scale: 2.0 }, frame)
  expect camera.point_under(130.0, 90.0, frame) == Point { x: -100, y: 100 }
  expect camera.pixel(frame) == 1.0
}

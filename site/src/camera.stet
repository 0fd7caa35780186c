// Fits the pond to a canvas of any shape.
import ./pinch { within_bounds }
import ./point { Point }
import ./pond { HalfWidth, Pond, Top, highest_top, lowest_top }

// The ants are kept this far in from the canvas's edges.
pub const margin = 10.0

// The canvas's size is in CSS pixels, each of which is `density` pixels on the screen.
pub data Camera {
  width: F64 = 1200.0,
  height: F64 = 670.0,
  density: F64 = 1.0,
  // At least this many units of the pond fit across it, and down it.
  least_span: F64 = 600.0,
  least_height: F64 = pond.height,
}

// This is in CSS pixels for each unit of the pond.
pub fn Camera.scale(self) -> F64 {
  min(max(@height, 1.0) / @least_height, max(@width, 1.0) / @least_span)
}

// The puddle stays at the bottom, so a tall canvas gets more sky.
pub fn Camera.place_at(self, x: F64, y: F64) -> Point {
  Point { x: (x - @width / 2.0) / @scale(), y: pond.height - (@height - y) / @scale() }
}

pub fn Camera.top_left(self) -> Point { @place_at(0.0, 0.0) }

pub fn Camera.half_width(self) -> HalfWidth {
  HalfWidth.of((-@top_left().x - margin).clamp(290.0, 1000.0)) else 290.0
}

// The top at which a pond fills the picture, even if that's drawn back to take in its width.
pub fn Camera.top_for(self, shown: Pond) -> Top {
  edge = @taking_in(Pond { ..shown, top: lowest_top }).top_left().y
  Top.of((edge + margin).clamp(highest_top, lowest_top)) else lowest_top
}

// Draws back as far as it has to, for a pond that hasn't caught up with a smaller window.
pub fn Camera.taking_in(self, shown: Pond) -> Camera {
  claim result.shows(shown)

  Camera {
    ..self,
    least_span: 2.0 * (shown.half_width + margin),
    least_height: pond.height - shown.top + margin,
  }
}

// Whether every place where an ant or a pebble can be is on the canvas. No window is outside these
// sizes.
pub spec fn Camera.shows(self, shown: Pond) -> Bool {
  if 50.0 <= @width <= 100_000.0 and 50.0 <= @height <= 100_000.0 {
    @place_at(0.0, 0.0).x <= -shown.half_width
      and shown.half_width <= @place_at(@width, 0.0).x
      and @place_at(0.0, 0.0).y <= shown.top
      and pond.height <= @place_at(0.0, @height).y
  } else {
    true
  }
}

test "a wide canvas shows the pond's whole height, and a tall one its least width" {
  wide = Camera { width: 2420.0, height: 1340.0 }
  expect wide.place_at(1210.0, 0.0) == Point {} and wide.half_width() == 595.0
  tall = Camera { width: 300.0, height: 500.0 }
  expect tall.place_at(300.0, 500.0) == Point { x: 300.0, y: 670.0 } and tall.half_width() == 290.0
  expect tall.top_left().y == -330.0
}

expect Camera { width: 0.0, height: 0.0 }.half_width() == 290.0

test "whatever the canvas's shape, it shows every place where an ant can be" (
  width: u16,
  height: u16,
) {
  // No window is smaller than this.
  camera = Camera { width: 50.0 + F64(width), height: 50.0 + F64(height) }
  (first, last) = (camera.top_left(), camera.place_at(camera.width, camera.height))
  expect first.x < -camera.half_width() - 9.0 and last.x > camera.half_width() + 9.0
  expect first.y < camera.top_for(Pond { half_width: camera.half_width() }) - 9.0
    and last.y > pond.deepest + 9.0
}

test "whatever the canvas's shape, a pinch gets as near to its top as on a laptop" (
  width: u16,
  height: u16,
  half_width: HalfWidth,
) {
  // The pond can have any width, since it may not have caught up with the window.
  camera = Camera { width: 50.0 + F64(width), height: 50.0 + F64(height) }
  shown = Pond { half_width, top: camera.top_for(Pond { half_width }) }
  edge = camera.taking_in(shown).top_left()
  expect (within_bounds(edge, shown).y - edge.y).is_near(46.0, 0.001)
}

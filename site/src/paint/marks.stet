// What shows where someone is touching the ants.
import browser

import ../pinch { pinch_radius }
import ../point { Point }
import ../tapping { tap_radius, tap_seconds }
import ../world { World }
import ./strokes { Pen, circle, stroke }

pub fn paint(pen: Pen, world: World) {
  for pinch in world.pinches {
    pen.begin_path()
    circle(pen, pinch.place, pinch_radius + 8.0)
    stroke(pen, "rgb(60 50 20 / 0.25)", 5.0)
    stroke(pen, "white", 2.5)
  }

  for tap in world.taps {
    age = tap.age / tap_seconds
    pen.begin_path()
    circle(pen, tap.place, tap_radius * age.sqrt())
    stroke(pen, "rgb(255 255 255 / {(1.0 - age).to_fixed(2)})", 4.0)
  }
}

// This shows where the keys would pinch.
pub fn paint_ring(pen: Pen, place: Point) {
  pen.begin_path()
  circle(pen, place, pinch_radius)
  stroke(pen, "white", 4.0)
  stroke(pen, "#17607a", 2.0)
}

// The water, and what it mirrors. It's painted over the ants, so it tints those that dip into it.
import browser

import ../camera { Camera }
import ../point { Point }
import ../pond { height, water_level }
import ../world { World }
import ./strokes { Pen, circle, fill, line, move, stroke }

// An ant is mirrored if it's this near the water.
const mirror_range = 130.0

pub fn paint(pen: Pen, world: World, camera: Camera) {
  left = camera.top_left().x
  surface = world.ripples.surface()
  water = pen.create_linear_gradient(0, water_level - 10.0, 0, height)
  water.add_color_stop(0, "rgb(104 168 160 / 0.6)")
  water.add_color_stop(0.45, "rgb(52 116 118 / 0.92)")
  water.add_color_stop(1, "#173f45")
  trace_surface(pen, surface, left)
  line(pen, Point { x: -left, y: height })
  line(pen, Point { x: left, y: height })
  pen.fill_style = water
  pen.fill()

  paint_reflection(pen, world.colony.places)
  paint_air(pen, world.colony.places)
  trace_surface(pen, surface, left)
  stroke(pen, "rgb(245 255 240 / 0.85)", 1.5)
}

fn trace_surface(pen: Pen, surface: [Point], left: F64) {
  pen.begin_path()
  move(pen, Point { x: left, y: water_level })
  for point in surface {
    if left < point.x < -left { line(pen, point) }
  }

  line(pen, Point { x: -left, y: water_level })
}

fn paint_reflection(pen: Pen, places: [Point]) {
  pen.fill_style = "#30180c"
  for place in places {
    above = water_level - place.y
    if not (0.0 < above < mirror_range) { continue }
    pen.global_alpha = 0.3 * (1.0 - above / mirror_range)
    pen.fill_rect(place.x - 8.0, water_level + 7.0 + 0.5 * above, 16, 2)
  }

  pen.global_alpha = 1
}

// An ant that's pressed into the water keeps a bubble of air around it, as a real one does.
fn paint_air(pen: Pen, places: [Point]) {
  pen.begin_path()
  for place in places {
    if place.y > water_level + 1.0 { circle(pen, place, 8.0) }
  }

  fill(pen, "rgb(230 250 250 / 0.18)")
  stroke(pen, "rgb(240 255 255 / 0.5)", 0.7)
}

// A sunlit verge, out of focus as it would be behind a close-up. It's painted when the camera
// changes.
import browser
import random { Rng }

import ../camera { Camera }
import ../point { Point }
import ../pond { water_level }
import ./strokes { Pen, circle, curve, fill, move }

pub fn paint(pen: Pen, camera: Camera) {
  corner = camera.top_left()
  var rng = random.new(11)
  paint_light(pen, corner)
  for _ in 0..46 { paint_glint(pen, corner, edit rng) }
  for _ in 0..(-corner.x / 7.0).to_int_clamped(0, 300) { paint_grass(pen, corner, edit rng) }
}

fn paint_light(pen: Pen, corner: Point) {
  light = pen.create_linear_gradient(0, corner.y, 0, water_level)
  light.add_color_stop(0, "#f7f1d4")
  light.add_color_stop(0.5, "#e6e8b4")
  light.add_color_stop(1, "#b3cb92")
  pen.fill_style = light
  pen.fill_rect(corner.x, corner.y, -2.0 * corner.x, pond.height - corner.y)
}

fn paint_glint(pen: Pen, corner: Point, edit rng: Rng) {
  center = Point {
    x: corner.x * (2.0 * rng.float() - 1.0),
    y: 520.0 - (520.0 - corner.y) * rng.float(),
  }

  radius = 18.0 + 60.0 * rng.float() * rng.float()
  color = if rng.chance(0.7) { "255 253 235" } else { "176 200 120" }
  glow = pen.create_radial_gradient(center.x, center.y, 0.8 * radius, center.x, center.y, radius)
  glow.add_color_stop(0, "rgb({color} / {0.12 + 0.25 * rng.float()})")
  glow.add_color_stop(1, "rgb({color} / 0)")
  pen.begin_path()
  circle(pen, center, radius)
  pen.fill_style = glow
  pen.fill()
}

// The grass is tallest at the sides, which leaves clear air behind the ants.
fn paint_grass(pen: Pen, corner: Point, edit rng: Rng) {
  side = 2.0 * rng.float() - 1.0
  root = Point { x: side * corner.x, y: water_level + 10.0 }
  height = (50.0 + 380.0 * side * side) * (0.35 + 0.65 * rng.float())
  tip = root + Point { x: 0.7 * height * (rng.float() - 0.5), y: -height }
  bend = root - Point { y: 0.6 * height }

  // Faint blades of several widths blur the edge, in browsers that have no canvas filters too.
  for layer in 1..=4 {
    half = Point { x: 3.0 * F64(layer) }
    pen.begin_path()
    move(pen, root - half)
    curve(pen, bend - half, tip)
    curve(pen, bend + half, root + half)
    fill(pen, "rgb(84 132 72 / 0.055)")
  }
}

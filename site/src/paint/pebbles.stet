// The pebbles, as wet stones. They're painted afresh each time, so they're sharp in the magnifier.
import browser
import math { tau }

import ../pebble { Pebble, PebbleId }
import ../point { Point }
import ../pond { height }
import ./strokes { Pen, circle, curve, fill, line, move, stroke }

data Stone { light: Str, body: Str, shade: Str }

table stone_of(id: PebbleId) -> Stone {
  :first_small or :second_large  => Stone { light: "#a9b4b8", body: "#5f6c73", shade: "#2a3338" }
  :second_small or :first_medium => Stone { light: "#b4b3a6", body: "#6c6c62", shade: "#30312c" }
  :second_medium or :first_large => Stone { light: "#9aa6b2", body: "#525c6b", shade: "#242a35" }
}

// A sinking pebble is lost in the murk, over this last stretch above the picture's edge.
const murk = 12.0

pub fn paint(pen: Pen, pebbles: [Pebble]) {
  for pebble in pebbles {
    radius = pebble.radius()
    pen.save()
    pen.global_alpha = min((height - radius - pebble.place.y) / murk, 1.0)

    // From here on the pebble is about a unit circle.
    pen.transform(radius, 0, 0, radius, pebble.place.x, pebble.place.y)
    paint_stone(pen, stone_of(pebble.id), 1.0 + 2.3 * F64(Int(pebble.id)))
    paint_gloss(pen)
    pen.restore()
  }
}

// The phase gives each its own outline, vein and flecks.
fn paint_stone(pen: Pen, stone: Stone, phase: F64) {
  shading = pen.create_radial_gradient(-0.35, -0.45, 0.05, 0, 0, 1.1)
  shading.add_color_stop(0, stone.light)
  shading.add_color_stop(0.5, stone.body)
  shading.add_color_stop(1, stone.shade)
  pen.begin_path()
  for corner in 0..48 {
    angle = tau * F64(corner) / 48.0
    bulge = 0.035 * (2.0 * angle + phase).sin() + 0.03 * (3.0 * angle + 2.0 * phase).sin()
    line(pen, Point.at_angle(angle) * (1.0 + bulge))
  }

  pen.close_path()
  pen.fill_style = shading
  pen.fill()
  stroke(pen, stone.shade, 0.03)
  pen.clip()

  pen.begin_path()
  move(pen, Point.at_angle(phase) * 1.1)
  curve(pen, Point.at_angle(phase + 1.3) * 0.2, Point.at_angle(phase + 2.5) * 1.1)
  stroke(pen, "rgb(235 238 232 / 0.22)", 0.07)
  paint_flecks(pen, phase, "rgb(15 20 22 / 0.3)")
  paint_flecks(pen, phase + 1.0, "rgb(240 244 240 / 0.22)")
}

fn paint_flecks(pen: Pen, phase: F64, color: Str) {
  pen.begin_path()
  for fleck in 0..24 {
    place = Point.at_angle(phase + 2.5 * F64(fleck) + F64(fleck * fleck).sin())
      * (F64(fleck) / 24.0).sqrt()
    circle(pen, place, 0.025 + 0.012 * (phase * F64(fleck)).sin())
  }

  fill(pen, color)
}

// A film of water mirrors the sky on top, and the puddle underneath.
fn paint_gloss(pen: Pen) {
  pen.begin_path()
  pen.ellipse(-0.36, -0.52, 0.34, 0.17, -0.6, 0, tau)
  fill(pen, "rgb(255 255 255 / 0.3)")
  pen.begin_path()
  pen.ellipse(-0.4, -0.55, 0.19, 0.07, -0.6, 0, tau)
  circle(pen, Point { x: -0.66, y: -0.24 }, 0.04)
  fill(pen, "rgb(255 255 255 / 0.9)")
  pen.begin_path()
  pen.arc(0, 0, 0.84, 0.3, 1.6)
  stroke(pen, "rgb(190 230 220 / 0.35)", 0.07)
}

// The two twigs, with their bark and leaves.
import browser

import ../point { Point }
import ../pond { Pond, Side, Spot, twig_radius }
import ./strokes { Pen, curve, fill, line, move, stroke }

// A twig is drawn from its tip out to this far, which is past the edge of any window.
const length = 2400.0

pub fn paint(pen: Pen, pond: Pond) {
  for side in Side.all {
    tip = pond.place_of(Spot { side, from_tip: 0.0 })
    along = pond.place_of(Spot { side, from_tip: 1.0 }) - tip

    // From here on the twig lies along the x axis, with its tip at 0.
    pen.save()
    pen.transform(along.x, along.y, 0, 1, tip.x, tip.y)
    if side == :left {
      paint_shoot(pen, 215.0, -0.5, 0.85)
      paint_shoot(pen, 370.0, 2.2, 1.0)
    } else {
      paint_shoot(pen, 200.0, 2.2, 0.8)
      paint_shoot(pen, 290.0, -0.7, 1.05)
    }

    paint_wood(pen)
    pen.restore()
  }
}

fn paint_wood(pen: Pen) {
  bark = pen.create_linear_gradient(0, -twig_radius, 0, twig_radius)
  bark.add_color_stop(0, "#b5a07c")
  bark.add_color_stop(0.4, "#8a7355")
  bark.add_color_stop(1, "#51412f")
  pen.begin_path()
  move(pen, Point { x: length, y: -twig_radius })
  for x in reverse 0..80 {
    line(pen, Point { x: 30.0 * F64(x), y: -twig_radius - knot(x) })
  }

  curve(pen, Point { x: -1.8 * twig_radius }, Point { y: twig_radius })
  for x in 1..=80 {
    line(pen, Point { x: 30.0 * F64(x), y: twig_radius + knot(x + 3) })
  }

  pen.fill_style = bark
  pen.fill()

  pen.begin_path()
  for crack in 0..70 {
    start = Point { x: 15.0 * F64(crack), y: 7.0 * (2.4 * F64(crack)).sin() }
    move(pen, start)
    line(pen, start + Point { x: 16.0 + 11.0 * F64(crack).cos(), y: 0.6 })
  }

  stroke(pen, "rgb(50 36 22 / 0.3)", 0.9)
}

// How far the bark stands out at each step along the twig. It's smooth near the tip.
fn knot(step: Int) -> F64 { min(F64(step) / 7.0, 1.6) * (1.0 + (1.9 * F64(step)).sin()) }

// A leaf on a stalk. The angle is from straight up, toward the twig's tip.
fn paint_shoot(pen: Pen, from_tip: F64, angle: F64, size: F64) {
  pen.save()
  pen.translate(from_tip, 0)
  pen.rotate(-angle)
  pen.scale(size, size)
  (base, tip) = (Point { y: -36.0 }, Point { x: 8.0, y: -140.0 })
  pen.begin_path()
  move(pen, base)
  curve(pen, Point { x: -48.0, y: -74.0 }, tip)
  curve(pen, Point { x: 46.0, y: -66.0 }, base)
  fill(pen, "#7fa650")

  pen.begin_path()
  for vein in 0..5 {
    from = base + Point { y: -8.0 - 15.0 * F64(vein) }
    spread = 17.0 - 2.4 * F64(vein)
    move(pen, from + Point { x: -spread, y: -16.0 })
    line(pen, from)
    line(pen, from + Point { x: spread + 3.0, y: -15.0 })
  }

  stroke(pen, "#a3c274", 1.0)
  pen.begin_path()
  move(pen, Point {})
  curve(pen, Point { x: -3.0, y: -80.0 }, tip + Point { x: -1.5, y: 12.0 })
  stroke(pen, "#5f8039", 2.2)
  pen.restore()
}

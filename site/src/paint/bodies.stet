// An ant's body, painted once in each color and then stamped wherever there's an ant.
import browser
import math { tau }

import ../ant { Ant }
import ../camera { Camera }
import ../point { Point }
import ./strokes { Pen, curve, line, move, stroke }

pub table Coat | shine: Str | shell: Str | shade: Str {
  dark         | "#a8603a"  | "#55200f"  | "#260d06"
  red          | "#d9824a"  | "#82300f"  | "#3b1207"
  flushed      | "#ffa060"  | "#c23a12"  | "#611506"
  golden       | "#ffe9a8"  | "#e8991c"  | "#87480a"
  violet       | "#e6ccff"  | "#8f4be0"  | "#3f1a78"
}

// The sheet has a row for each coat and a column for each angle. Turning each ant as it's stamped
// would double the time of a frame, on a device that paints without a GPU.
const angles = 60
const cell_size = 26.0

pub data Sheet { canvas: HTMLCanvasElement, cell_pixels: Int }

pub fn Sheet.new(canvas: HTMLCanvasElement, camera: Camera) -> Sheet {
  cell_pixels = (1.3 * cell_size * camera.scale() * camera.density).to_int_clamped(8, 96)
  canvas.width = cell_pixels * angles
  canvas.height = cell_pixels * Coat.all.size
  sheet = Sheet { canvas, cell_pixels }
  pen = canvas.get_context("2d") else return sheet
  pen.scale(F64(cell_pixels) / cell_size, F64(cell_pixels) / cell_size)
  for row, coat in Coat.all {
    for column in 0..angles {
      center = Point { x: F64(column) + 0.5, y: F64(row) + 0.5 } * cell_size
      paint(pen, coat, center, tau * F64(column) / F64(angles), 1.0)
    }
  }

  sheet
}

pub fn Sheet.stamp(self, pen: Pen, coat: Coat, ant: Ant, place: Point) {
  column = (ant.facing / tau * F64(angles)).round().to_int_clamped().floor_mod(angles)
  (cell, size) = (@cell_pixels, cell_size * ant.size())
  (left, top) = (place.x - size / 2.0, place.y - size / 2.0)
  pen.draw_image(@canvas, cell * column, cell * Int(coat), cell, cell, left, top, size, size)
}

pub fn paint(pen: Pen, coat: Coat, place: Point, facing: F64, size: F64) {
  forward = Point.at_angle(facing) * size
  pen.save()
  pen.transform(forward.x, forward.y, -forward.y, forward.x, place.x, place.y)
  paint_body(pen, coat)
  pen.restore()
}

// The ant faces along the x axis, and its legs would meet at 0.
fn paint_body(pen: Pen, coat: Coat) {
  for side in [-1.0, 1.0] {
    pen.begin_path()
    move(pen, Point { x: 6.6, y: 0.7 * side })
    line(pen, Point { x: 7.8, y: 3.9 * side })
    curve(pen, Point { x: 10.2, y: 4.0 * side }, Point { x: 11.8, y: 2.6 * side })
    move(pen, Point { x: 7.0, y: 1.3 * side })
    curve(pen, Point { x: 8.8, y: 1.2 * side }, Point { x: 8.7, y: 0.2 * side })
    stroke(pen, coat.shade, 0.55)
  }

  paint_segment(pen, coat, -2.4, 1.2, 0.8)
  paint_segment(pen, coat, -6.6, 3.7, 2.8)
  paint_segment(pen, coat, 0.8, 2.8, 1.55)
  paint_segment(pen, coat, 5.3, 2.3, 2.1)
  for side in [-1.0, 1.0] {
    pen.begin_path()
    pen.arc(5.9, 1.55 * side, 0.5, 0, tau)
    pen.fill_style = "#120603"
    pen.fill()
  }
}

fn paint_segment(pen: Pen, coat: Coat, x: F64, half_length: F64, half_width: F64) {
  gloss = pen.create_radial_gradient(x + 0.4, -0.4 * half_width, 0.1, x, 0, half_length)
  gloss.add_color_stop(0, coat.shine)
  gloss.add_color_stop(0.45, coat.shell)
  gloss.add_color_stop(1, coat.shade)
  pen.begin_path()
  pen.ellipse(x, 0, half_length, half_width, 0, 0, tau)
  pen.fill_style = gloss
  pen.fill()
}

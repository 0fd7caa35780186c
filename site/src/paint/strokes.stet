// Short ways to say what the other painters say often.
import browser
import math { tau }

import ../camera { Camera }
import ../point { Point }

pub type Pen = CanvasRenderingContext2D

// Wipes a canvas, fits it to the camera, and returns a pen that draws in the pond's units.
pub fn start(canvas: HTMLCanvasElement, camera: Camera) -> Pen? {
  width = (camera.width * camera.density).round().to_int_clamped(1, 16_384)
  height = (camera.height * camera.density).round().to_int_clamped(1, 16_384)
  if canvas.width != width { canvas.width = width }
  if canvas.height != height { canvas.height = height }

  pen = try canvas.get_context("2d")
  pen.reset_transform()
  pen.clear_rect(0, 0, width, height)
  pen.scale(camera.scale() * camera.density, camera.scale() * camera.density)
  pen.translate(-camera.top_left().x, -camera.top_left().y)
  pen.line_cap = :round
  pen.line_join = :round
  pen
}

pub fn move(pen: Pen, to: Point) { pen.move_to(to.x, to.y) }
pub fn line(pen: Pen, to: Point) { pen.line_to(to.x, to.y) }
pub fn curve(pen: Pen, via: Point, to: Point) { pen.quadratic_curve_to(via.x, via.y, to.x, to.y) }

pub fn circle(pen: Pen, center: Point, radius: F64) {
  pen.move_to(center.x + radius, center.y)
  pen.arc(center.x, center.y, radius, 0, tau)
}

pub fn stroke(pen: Pen, color: Str, width: F64) {
  pen.stroke_style = color
  pen.line_width = width
  pen.stroke()
}

pub fn fill(pen: Pen, color: Str) {
  pen.fill_style = color
  pen.fill()
}

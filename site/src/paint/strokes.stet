// The strokes that all the pictures are made of.
import browser
import math { tau }
import ./plane { Point, Viewport }

pub type Pen = CanvasRenderingContext2D

pub const shadow = "rgb(92 58 20 / 0.25)"
pub const chevron = "M-.5 -1 L.6 0 L-.5 1"

// Wipes the canvas, and gives `draw` a pen that measures in spots.
pub fn repaint(canvas: HTMLCanvasElement, viewport: Viewport, draw: fn(Pen)) {
  pixels = viewport.pixels
  width = (viewport.width * pixels).round().to_int_clamped()
  height = (viewport.height * pixels).round().to_int_clamped()
  if canvas.width != width { canvas.width = width }
  if canvas.height != height { canvas.height = height }
  pen = canvas.get_context("2d") else return
  pen.reset_transform()
  pen.clear_rect(0, 0, width, height)
  pen.scale(pixels, pixels)
  pen.translate(-viewport.left, -viewport.top)
  pen.line_cap = :round
  pen.line_join = :round
  draw(pen)
}

// Runs `draw` with the origin moved to `at`.
pub fn placed(pen: Pen, at: Point, size: F64, angle: F64, draw: fn()) {
  pen.save()
  pen.translate(at.x, at.y)
  pen.rotate(angle)
  pen.scale(size, size)
  draw()
  pen.restore()
}

pub fn fill(pen: Pen, color: Str) {
  pen.fill_style = color
  pen.fill()
}

pub fn stroke(pen: Pen, width: F64, color: Str) {
  pen.line_width = width
  pen.stroke_style = color
  pen.stroke()
}

pub fn oval(pen: Pen, at: Point, across: F64, down: F64, color: Str) {
  pen.begin_path()
  pen.ellipse(at.x, at.y, across, down, 0, 0, tau)
  fill(pen, color)
}

pub fn disc(pen: Pen, at: Point, radius: F64, color: Str) { oval(pen, at, radius, radius, color) }

pub fn path_through(pen: Pen, points: [Point]) {
  pen.begin_path()
  for point in points { pen.line_to(point.x, point.y) }
}

pub fn line(pen: Pen, points: [Point], width: F64, color: Str) {
  path_through(pen, points)
  stroke(pen, width, color)
}

// These two take a shape in SVG's path notation.
pub fn fill_shape(pen: Pen, shape: Str, color: Str) {
  pen.fill_style = color
  pen.fill(Path2D(shape), :nonzero)
}

pub fn stroke_shape(pen: Pen, shape: Str, width: F64, color: Str) {
  pen.line_width = width
  pen.stroke_style = color
  pen.stroke(Path2D(shape))
}

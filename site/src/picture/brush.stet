// The few strokes that the whole picture is made of. They measure in columns, with y pointing up.
import browser
import math { tau }
import ../play/vector { Vector }

pub type Pen = CanvasRenderingContext2D

// Browsers draw tiny fonts badly, so text is set at this size and then scaled down.
const font_pixels = 32.0

// The box that a number covers.
pub data Patch { center: Vector, size: Vector }

pub fn Patch.is_clear_of(self, other: Patch) -> Bool {
  (apart, room) = (@center - other.center, (@size + other.size) / 2.0)
  apart.x.abs() >= room.x or apart.y.abs() >= room.y
}

// A number from 0 to 1 that looks random, but is the same in every frame.
pub fn scatter(seed: Int, salt: Int) -> F64 {
  ((F64(seed) * 12.9898 + F64(salt) * 78.233).sin() * 43758.5453).floor_mod(1.0)
}

pub fn oval(pen: Pen, color: Str, x: F64, y: F64, across: F64, up: F64, angle: F64 = 0.0) {
  pen.fill_style = color
  pen.begin_path()
  pen.ellipse(x, y, across, up, angle, 0, tau)
  pen.fill()
}

pub fn trace_path(pen: Pen, points: [(F64, F64)]) {
  pen.begin_path()
  for (x, y) in points { pen.line_to(x, y) }
}

pub fn shape(pen: Pen, color: Str, points: [(F64, F64)]) {
  pen.fill_style = color
  trace_path(pen, points)
  pen.fill()
}

pub fn line(pen: Pen, color: Str, width: F64, points: [(F64, F64)]) {
  pen.stroke_style = color
  pen.line_width = width
  trace_path(pen, points)
  pen.stroke()
}

pub fn label(pen: Pen, color: Str, height: F64, center: Vector, text: Str) {
  pen.save()
  pen.translate(center.x, center.y)
  pen.scale(height / font_pixels, -height / font_pixels)
  pen.font = "700 {font_pixels}px system-ui, sans-serif"
  pen.text_align = :center
  pen.fill_style = color
  pen.fill_text(text, 0, font_pixels * 0.36)
  pen.restore()
}

// Draws with the origin moved to a point, and turned about it.
pub fn placed(pen: Pen, origin: Vector, angle: F64, draw: fn()) {
  pen.save()
  pen.translate(origin.x, origin.y)
  pen.rotate(angle)
  draw()
  pen.restore()
}

// Sets the pen to fill with colors that are spread evenly between two heights.
pub fn shade(pen: Pen, top: F64, bottom: F64, colors: [Str]) {
  gradient = pen.create_linear_gradient(0, top, 0, bottom)
  for index, color in colors {
    gradient.add_color_stop(F64(index) / F64(colors.size - 1), color)
  }

  pen.fill_style = gradient
}

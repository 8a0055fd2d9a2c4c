// The colors and the small shapes that the marks on the map are made of.
import browser
import math { tau }
import ./point { Point }

pub type Pen = CanvasRenderingContext2D

// These match the variables in style.css.
pub const ink = "#05060f"
pub const sunlight = "#ffc857"
pub const shadow = "#6f9bff"
pub const lasting_shadow = "#c08bff"
pub const signal = "#6ff0e0"
pub const empty = "#ff6b6b"
pub const white = "#ffffff"

// For the part of a route that she'd never get to.
pub const out_of_reach = "#9aa0b4"

// Every shape has a dark edge, so that it shows on lit ground as well as in shadow.
pub fn fill_outlined(pen: Pen, color: Str) {
  pen.line_width = 3
  pen.stroke_style = ink
  pen.stroke()
  pen.fill_style = color
  pen.fill()
}

pub fn stroke_outlined(pen: Pen, color: Str, width: F64) {
  pen.line_width = width + 2.5
  pen.stroke_style = ink
  pen.stroke()
  pen.line_width = width
  pen.stroke_style = color
  pen.stroke()
}

pub fn trace_circle(pen: Pen, at: Point, radius: F64) {
  pen.begin_path()
  pen.arc(at.x, at.y, radius, 0, tau)
}

pub fn trace_line(pen: Pen, points: [Point]) {
  pen.begin_path()
  for point in points { pen.line_to(point.x, point.y) }
}

// The corners are measured from `at`.
pub fn trace_shape(pen: Pen, at: Point, corners: [(Int, Int)]) {
  trace_line(pen, corners.map(((x, y)) => at.moved(F64(x), F64(y))))
  pen.close_path()
}

pub fn disc(pen: Pen, at: Point, radius: F64, color: Str) {
  trace_circle(pen, at, radius)
  fill_outlined(pen, color)
}

pub fn glow(pen: Pen, at: Point, radius: F64, color: Str) {
  fade = pen.create_radial_gradient(at.x, at.y, 0, at.x, at.y, radius)
  fade.add_color_stop(0, "{color}99")
  fade.add_color_stop(0.35, "{color}38")
  fade.add_color_stop(1, "{color}00")
  pen.fill_style = fade
  trace_circle(pen, at, radius)
  pen.fill()
}

const tag_font = "600 11px system-ui, sans-serif"
pub const tag_height = 18.0

pub fn tag_width(pen: Pen, words: Str) -> F64 {
  pen.font = tag_font
  pen.measure_text(words).width + 12.0
}

// Words on a rounded plate, which is centered on `at`.
pub fn tag(pen: Pen, at: Point, words: Str, color: Str, plate: Str = "#05060fb8") {
  pen.font = tag_font
  pen.text_align = :center
  pen.text_baseline = :middle
  width = tag_width(pen, words)
  pen.begin_path()
  pen.round_rect(at.x - width / 2.0, at.y - tag_height / 2.0, width, tag_height, tag_height / 2.0)
  pen.fill_style = plate
  pen.fill()
  pen.fill_style = color
  pen.fill_text(words, at.x, at.y + 0.5)
}

// Short ways to draw the shapes that the scene is made of.
import browser
import math { tau }

pub type Pen = CanvasRenderingContext2D
pub type Point = (F64, F64)

pub fn box(pen: Pen, color: Str, x: F64, y: F64, width: F64, height: F64) {
  pen.fill_style = color
  pen.fill_rect(x, y, width, height)
}

pub fn oval(pen: Pen, color: Str, x: F64, y: F64, across: F64, down: F64) {
  pen.fill_style = color
  pen.begin_path()
  pen.ellipse(x, y, across, down, 0, 0, tau)
  pen.fill()
}

pub fn disc(pen: Pen, color: Str, x: F64, y: F64, radius: F64) {
  oval(pen, color, x, y, radius, radius)
}

pub fn trace_path(pen: Pen, points: [Point]) {
  pen.begin_path()
  for (x, y) in points { pen.line_to(x, y) }
}

pub fn polygon(pen: Pen, color: Str, points: [Point]) {
  pen.fill_style = color
  trace_path(pen, points)
  pen.fill()
}

pub fn stroke(pen: Pen, color: Str, width: F64, points: [Point]) {
  pen.stroke_style = color
  pen.line_width = width
  trace_path(pen, points)
  pen.stroke()
}

// Draws with the origin moved to x and y, and then puts it back.
pub inline fn placed(pen: Pen, x: F64, y: F64, draw: fn(), angle: F64 = 0.0, size: F64 = 1.0) {
  pen.save()
  pen.translate(x, y)
  pen.rotate(angle)
  pen.scale(size, size)
  draw()
  pen.restore()
}

// Writes words that are centered on x and y. Browsers round or refuse a very small font, so they're
// set large and scaled down. Fonts differ, so words that would be over `widest` are squeezed.
pub fn lettering(
  pen: Pen,
  words: Str,
  color: Str,
  x: F64,
  y: F64,
  height: F64,
  edge: Str? = none,
  widest: F64 = 100.0,
) {
  placed(pen, x, y, size: height / 40.0, () => {
    pen.font = "bold 40px Palatino, 'Palatino Linotype', Georgia, 'Liberation Serif', serif"
    pen.text_align = :center
    pen.text_baseline = :middle
    if edge is some(edge_color) {
      pen.stroke_style = edge_color
      pen.line_width = 9
      pen.line_join = :round
      pen.stroke_text(words, 0, 2, widest * 40.0 / height)
    }

    pen.fill_style = color
    pen.fill_text(words, 0, 2, widest * 40.0 / height)
  })
}

// A number from 0 to 1 that looks random, but is always the same for the same n and salt. It lets
// scenery be scattered without being stored.
pub fn scatter(n: Int, salt: Int) -> F64 {
  ((F64(n) * 12.9898 + F64(salt) * 78.233).sin() * 43_758.5453).floor_mod(1.0)
}

// People and jars. Each stands at the origin.
import browser
import ./shapes { Pen, box, disc, oval, polygon, stroke }

pub const skin = "#e3a877"
pub const clay = "#c8642f"
pub const wine = "#7a1637"

pub fn amphora(pen: Pen, color: Str) {
  pen.fill_style = color
  pen.begin_path()
  pen.move_to(0, 0)
  pen.bezier_curve_to(-0.3, -0.3, -0.48, -0.95, -0.09, -1.05)
  pen.line_to(0.09, -1.05)
  pen.bezier_curve_to(0.48, -0.95, 0.3, -0.3, 0, 0)
  pen.fill()
  box(pen, color, -0.08, -1.35, 0.16, 0.35)
  stroke(pen, color, 0.06, [(-0.22, -0.95), (-0.23, -1.26), (0.23, -1.26), (0.22, -0.95)])
  box(pen, "#3b1c12", -0.27, -0.78, 0.54, 0.11)
}

pub fn senator(pen: Pen) {
  polygon(pen, "#fbf6ea", [(-0.46, 0.0), (-0.34, -1.0), (0.34, -1.0), (0.46, 0.0)])
  stroke(pen, "#6b2377", 0.17, [(-0.28, -0.98), (0.38, -0.1)])
  disc(pen, skin, 0.0, -1.25, 0.3)
  polygon(pen, skin, [(0.24, -1.36), (0.43, -1.17), (0.24, -1.13)])
  oval(pen, "#e9e6df", -0.19, -1.25, 0.14, 0.2)
  stroke(pen, "#4d7c33", 0.1, [(-0.32, -1.33), (0.18, -1.48)])
}

pub fn legionary(pen: Pen) {
  box(pen, "#b3261e", -0.33, -1.1, 0.66, 1.1)
  box(pen, "#b9bcc2", -0.36, -1.12, 0.72, 0.55)
  disc(pen, skin, 0.04, -1.36, 0.28)
  oval(pen, "#d9a93f", -0.03, -1.5, 0.32, 0.22)
  oval(pen, "#d02c20", -0.1, -1.83, 0.44, 0.17)
}

// `stride` is from -1 to 1.
pub fn porter(pen: Pen, stride: F64) {
  stroke(pen, skin, 0.17, [(-0.1 - 0.25 * stride, 0.0), (0.0, -0.9), (0.1 + 0.25 * stride, 0.0)])
  polygon(pen, "#56779b", [(-0.36, -0.55), (-0.28, -1.5), (0.28, -1.5), (0.36, -0.55)])
  disc(pen, "#3c2a1e", -0.03, -1.8, 0.27)
  disc(pen, skin, 0.04, -1.72, 0.24)
}

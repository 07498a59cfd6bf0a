// The engine, with its middle on the rails at the origin. It's a bronze boiler with a column for a
// chimney, and a small temple for a cab.
import browser
import math { tau }
import ./figures
import ./shapes { Pen, box, disc, lettering, oval, placed, polygon, stroke }

const bronze = "#c98f35"
const bright_bronze = "#f0c866"
const dark_bronze = "#7d5220"
const marble = "#f4ecdb"
const red = "#a8322a"

// Where the steam comes out.
pub const chimney_top = (1.3, -4.7)

// `rolled` is how far it has come, and `fire` is how hard it's steaming, from 0 to 1.
pub fn draw(pen: Pen, rolled: F64, fire: F64, lean: F64) {
  boiler(pen)
  cab(pen, fire, lean)
  box(pen, "#35261f", -1.95, -1.4, 3.9, 0.4)
  polygon(pen, bright_bronze, [(1.8, -1.4), (2.3, -1.4), (2.3, -0.85), (2.55, -0.2), (1.8, -0.2)])

  turn = rolled / 0.8
  for x in [-1.05, 0.75] { wheel(pen, x, 0.8, turn, red) }

  (crank_x, crank_y) = (0.42 * turn.cos(), 0.42 * turn.sin() - 0.8)
  stroke(pen, bright_bronze, 0.16, [
    (-1.05 + crank_x, crank_y),
    (0.75 + crank_x, crank_y),
    (1.9, -1.2),
  ])
}

fn boiler(pen: Pen) {
  box(pen, marble, 1.0, -4.4, 0.6, 1.6)
  for x in [1.13, 1.39] { box(pen, "#cdbf9f", x, -4.3, 0.08, 1.4) }
  box(pen, bright_bronze, 0.8, -4.65, 1.0, 0.3)
  for x in [0.82, 1.78] { disc(pen, bright_bronze, x, -4.38, 0.2) }

  oval(pen, bright_bronze, 0.2, -3.0, 0.42, 0.55)
  oval(pen, dark_bronze, 1.8, -2.2, 0.38, 0.8)
  box(pen, bronze, -0.5, -3.0, 2.3, 1.6)
  box(pen, bright_bronze, -0.5, -2.8, 2.3, 0.22)
  for x in [-0.3, 1.55] { box(pen, dark_bronze, x, -3.0, 0.12, 1.6) }
  disc(pen, "#ffe9a8", 2.15, -2.3, 0.2)
  lettering(pen, "SPQR", "#4a2a10", 0.68, -2.1, 0.58)
}

fn cab(pen: Pen, fire: F64, lean: F64) {
  disc(pen, "rgb(255 150 40 / {(0.15 + 0.65 * fire).round_to(2)})", -0.7, -2.4, 0.6)
  placed(pen, -1.25, -1.75, angle: lean * 0.5, () => figures.legionary(pen))
  for x in [-2.0, -0.62] { box(pen, marble, x, -3.95, 0.22, 2.0) }
  box(pen, red, -2.0, -2.25, 1.6, 0.9)
  box(pen, bright_bronze, -2.0, -2.33, 1.6, 0.12)
  polygon(pen, marble, [(-2.3, -3.9), (-2.3, -4.12), (-1.2, -4.8), (-0.1, -4.12), (-0.1, -3.9)])
  polygon(pen, red, [(-1.9, -4.14), (-1.2, -4.58), (-0.5, -4.14)])
}

pub fn wheel(pen: Pen, x: F64, radius: F64, turn: F64, color: Str) {
  placed(pen, x, -radius, angle: turn, size: radius, () => {
    disc(pen, "#2b211c", 0.0, 0.0, 1.0)
    disc(pen, color, 0.0, 0.0, 0.8)
    for spoke in [0.0, 1.0, 2.0] {
      (across, down) = ((spoke * tau / 6.0).cos() * 0.85, (spoke * tau / 6.0).sin() * 0.85)
      stroke(pen, "#2b211c", 0.15, [(-across, -down), (across, down)])
    }

    disc(pen, bright_bronze, 0.0, 0.0, 0.24)
  })
}

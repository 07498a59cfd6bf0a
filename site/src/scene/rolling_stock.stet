// The train on its rails, with its loads and its chains.
import browser
import ../numerals { roman }
import ../rules/car { Car, car_length }
import ../rules/coupling { Coupling, chain_length, chain_strength }
import ../rules/journey { Journey }
import ../rules/levers { full }
import ../rules/track { Track }
import ../rules/units { in_meters }
import ./camera { rail_angle, rail_y }
import ./engine
import ./figures
import ./shapes { Pen, Point, box, disc, lettering, placed, polygon, stroke }
import ./theme { Theme }

// The body ends here, on either side of the middle, and the buffers make up the rest.
pub const body_end = 1.95
const buffer_length = in_meters(car_length) / 2.0 - body_end
const hook_height = 1.0

const timber = "#7a4a28"
const iron = "#2b211c"

// `leans` has the angle to which each car's load has swayed.
pub fn draw(pen: Pen, theme: Theme, journey: Journey, leans: [F64]) {
  require leans.size == journey.train.cars.size

  (train, track) = (journey.train, journey.line.track)
  for i in 1..train.cars.size {
    ahead = point_on(track, train.cars[i - 1], -body_end, -hook_height)
    behind = point_on(track, train.cars[i], body_end, -hook_height)
    glow(pen, train.coupling(i), behind, ahead)
    chain(pen, theme.chain, train.coupling(i), behind, ahead)
  }

  for i, car in train.cars {
    on_rails(pen, track, car, () => {
      buffer(pen, train.coupling(i), 1.0)
      buffer(pen, train.coupling(i + 1), -1.0)
      if car.kind == :engine {
        engine.draw(pen, in_meters(car.at), F64(journey.pressure.steam.abs()) / F64(full), leans[i])
      } else {
        wagon(pen, car, leans[i])
      }
    })
  }
}

// Draws with the origin under a car's middle.
pub inline fn on_rails(pen: Pen, track: Track, car: Car, draw_car: fn()) {
  x = in_meters(car.at)
  angle = rail_angle(track, x)
  placed(pen, x, rail_y(track, x), angle: angle, () => {
    // A slope is longer than the ground under it, and buffers that touch have to be seen to.
    pen.scale(1.0 / angle.cos(), 1)
    draw_car()
  })
}

// Where a point of a car is in the world.
pub fn point_on(track: Track, car: Car, along: F64, down: F64) -> Point {
  x = in_meters(car.at)
  angle = rail_angle(track, x)
  (x + along - down * angle.sin(), rail_y(track, x) + along * angle.tan() + down * angle.cos())
}

fn buffer(pen: Pen, coupling: Coupling, side: F64) {
  face = side * (body_end + buffer_length + min(in_meters(coupling.gap), 0.0) / 2.0)
  color = if coupling.grip() == :touching { "#0e4f9c" } else { iron }
  stroke(pen, color, 0.16, [(side * body_end, -1.25), (face, -1.25)])
  stroke(pen, color, 0.13, [(face - side * 0.06, -1.52), (face - side * 0.06, -0.98)])
}

// The more force a coupling carries, the larger its glow. A chain's runs along it.
fn glow(pen: Pen, coupling: Coupling, from: Point, to: Point) {
  (middle_x, middle_y) = ((from.0 + to.0) / 2.0, (from.1 + to.1) / 2.0)
  load = min(F64(coupling.tension().abs()) / F64(chain_strength), 1.0).sqrt()
  match coupling.grip() {
    :taut => {
      stroke(pen, "#ff7a1a66", 0.8 + 0.4 * load, [from, to])
      stroke(pen, "#ff9a1f", 0.55 + 0.25 * load, [from, to])
    }
    :touching => disc(pen, "#58b6ffb0", middle_x, middle_y, 0.5 + 0.9 * load)
    :slack | :parted => {}
  }
}

// A chain hangs lower the more slack it has.
fn chain(pen: Pen, color: Str, coupling: Coupling, from: Point, to: Point) {
  pen.set_line_dash([0.2, 0.06])
  if coupling.is_chained {
    whole = in_meters(chain_length) + 2.0 * buffer_length
    spanned = min(in_meters(coupling.gap) + 2.0 * buffer_length, whole)
    sag = (whole * whole - spanned * spanned).sqrt()

    // The pale links of dusk and night would be lost in their glow.
    pen.stroke_style = if coupling.grip() == :taut { iron } else { color }
    pen.line_width = 0.19
    pen.begin_path()
    pen.move_to(from.0, from.1)
    pen.quadratic_curve_to((from.0 + to.0) / 2.0, (from.1 + to.1) / 2.0 + sag, to.0, to.1)
    pen.stroke()
  } else {
    stroke(pen, "#d02c20", 0.19, [from, (from.0 + 0.2, from.1 + 0.8)])
    stroke(pen, "#d02c20", 0.19, [to, (to.0 - 0.2, to.1 + 0.8)])
  }

  pen.set_line_dash([0.0; 0])
}

fn wagon(pen: Pen, car: Car, lean: F64) {
  match car.kind {
    :senators => coach(pen, car, lean)
    :marble => if not car.is_unloaded { bust(pen, lean) }
    :wine | :engine => jars(pen, car, lean)
  }

  box(
    pen,
    if car.kind == :senators { "#6b2377" } else { timber },
    -body_end,
    -1.85,
    2.0 * body_end,
    0.95,
  )
  box(pen, "#d9a93f", -body_end, -1.9, 2.0 * body_end, 0.12)
  if car.jars.broken > 0 { wine_stain(pen, car.jars.broken) }
  for x in [-1.3, 1.3] {
    engine.wheel(pen, x, 0.55, in_meters(car.at) / 0.55, "#c79a5b")
  }

  box(pen, "#fbf3dc", -0.85, -1.78, 1.7, 0.92)
  lettering(pen, roman(car.number), "#3b1c12", 0.0, -1.32, if car.number == 8 { 0.76 } else { 0.9 })
}

// The jars stand in two rows, and the upper row is the first to go.
fn jars(pen: Pen, car: Car, lean: F64) {
  for n in reverse 0..car.jars.aboard {
    is_upper = n >= 6
    x = -1.62 + 0.62 * F64(n % 6) + (if is_upper { 0.16 + lean * 0.7 } else { 0.0 })
    angle = lean * (0.7 + 0.3 * F64(n % 3))
    color = if is_upper { "#a94e26" } else { figures.clay }
    placed(
      pen,
      x,
      if is_upper { -2.45 } else { -1.6 },
      angle: angle,
      () => figures.amphora(pen, color),
    )
  }
}

fn wine_stain(pen: Pen, broken: Int) {
  for n in 0..min(broken, 6) {
    x = [-1.7, 1.2, -1.15, 1.65, -1.42, 0.95][n]
    box(pen, "#b0204f", x, -1.9, 0.2, 0.45 + 0.17 * F64(n % 3))
  }
}

fn coach(pen: Pen, car: Car, lean: F64) {
  if not car.is_unloaded {
    for seat in 0..3 {
      is_sprawled = car.ticks_sprawled > 0 and seat == car.tumbles % 3
      angle = if is_sprawled { -1.25 } else { lean * (0.9 + 0.2 * F64(seat)) }
      placed(pen, 1.1 * F64(seat - 1), -1.85, angle: angle, () => figures.senator(pen))
    }
  }

  for x in [-1.9, 1.76] { box(pen, "#d9a93f", x, -3.8, 0.14, 2.0) }
  polygon(pen, "#6b2377", [(-2.1, -3.7), (-1.5, -4.25), (1.5, -4.25), (2.1, -3.7)])
  for n in 0..7 { disc(pen, "#d9a93f", 0.6 * F64(n - 3), -3.7, 0.15) }
}

// The emperor's head, much larger than life.
fn bust(pen: Pen, lean: F64) {
  placed(pen, 0.0, -1.85, angle: lean * 0.12, () => {
    polygon(pen, "#d8d5cf", [
      (-1.6, 0.0), (-1.3, -0.7), (-0.45, -1.0), (0.45, -1.0), (1.3, -0.7), (1.6, 0.0),
    ])
    disc(pen, "#d8d5cf", -0.15, -1.95, 0.85)
    disc(pen, "#f6f4ef", 0.08, -1.7, 0.8)
    polygon(pen, "#f6f4ef", [(0.75, -2.05), (1.15, -1.5), (0.75, -1.4)])
    stroke(pen, "#8f8c86", 0.09, [(0.35, -1.92), (0.65, -1.92)])
    stroke(pen, "#d9a93f", 0.24, [(-0.95, -1.85), (-0.2, -2.3), (0.6, -2.45)])
  })
}

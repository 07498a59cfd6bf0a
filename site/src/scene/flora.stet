// Trees and vines. Each stands at the origin.
import browser
import ./shapes { Pen, box, disc, oval, polygon, scatter, stroke }
import ./theme { Theme }

// A tree some seven units tall. `n` chooses its kind.
pub fn tree(pen: Pen, theme: Theme, color: Str, n: Int) {
  if theme.skyline == :alps {
    fir(pen, color)
  } else if scatter(n, 20) < 0.62 {
    cypress(pen, color, 6.0 + 3.0 * scatter(n, 21))
  } else {
    umbrella_pine(pen, color)
  }
}

fn cypress(pen: Pen, color: Str, height: F64) {
  box(pen, color, -0.15, -1.0, 0.3, 1.6)
  pen.begin_path()
  pen.move_to(0, -0.4)
  pen.bezier_curve_to(-1.7, -0.8, -0.6, -height * 0.7, 0, -height)
  pen.bezier_curve_to(0.6, -height * 0.7, 1.7, -0.8, 0, -0.4)
  pen.fill()
}

fn umbrella_pine(pen: Pen, color: Str) {
  stroke(pen, color, 0.36, [(0.0, 0.6), (0.3, -3.4), (-1.2, -5.6)])
  stroke(pen, color, 0.28, [(0.3, -3.4), (1.6, -5.6)])
  oval(pen, color, 0.2, -5.9, 3.5, 0.8)
  oval(pen, color, -0.8, -6.5, 1.9, 0.9)
  oval(pen, color, 1.3, -6.5, 1.7, 0.8)
}

fn fir(pen: Pen, color: Str) {
  box(pen, color, -0.2, -1.2, 0.4, 1.8)
  for tier in [0.0, 1.0, 2.0] {
    (base, half) = (-0.9 - tier * 1.8, 2.0 - tier * 0.45)
    polygon(pen, color, [(-half, base), (0.0, base - 3.0), (half, base)])
  }
}

pub fn vine(pen: Pen, theme: Theme) {
  box(pen, theme.leaves, -0.05, -0.7, 0.1, 0.8)
  oval(pen, theme.leaves, 0.0, -0.75, 0.55, 0.36)
  disc(pen, "#6d2850", 0.2, -0.45, 0.14)
}

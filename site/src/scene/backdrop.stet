// The sky and the distant country. These are drawn in hundredths of the window's height, and each
// layer slides past more slowly than the one in front of it.
import browser
import ./camera { Camera }
import ./flora
import ./shapes { Pen, box, disc, oval, placed, polygon, scatter }
import ./theme { Theme }

pub fn draw(pen: Pen, camera: Camera, theme: Theme, seconds: F64) {
  unit = camera.height / 100.0
  placed(pen, 0.0, 0.0, size: unit, () => {
    sky(pen, theme, camera.width / unit, seconds)
    layer(pen, camera, 0.05, drift: seconds * 0.25, view => clouds(pen, view, theme))
    layer(pen, camera, 0.03, view => skyline(pen, view, theme, seconds))
    layer(pen, camera, 0.12, view => far_hills(pen, view, theme))
    layer(pen, camera, 0.3, view => near_hills(pen, view, theme))
  })
}

// Draws a layer that moves at `pace` times the speed of the rails, and gives it a camera of its
// own.
fn layer(pen: Pen, camera: Camera, pace: F64, draw_layer: fn(Camera), drift: F64 = 0.0) {
  unit = camera.height / 100.0
  view = Camera { ..camera, x: camera.x * camera.scale / unit * pace + drift, scale: unit }
  placed(pen, -view.left(), -camera.y * pace * 0.5, () => draw_layer(view))
}

fn sky(pen: Pen, theme: Theme, width: F64, seconds: F64) {
  air = pen.create_linear_gradient(0, 0, 0, 52)
  air.add_color_stop(0, theme.zenith)
  air.add_color_stop(1, theme.horizon)
  pen.fill_style = air
  pen.fill_rect(0, 0, width, 100)

  if theme.is_night {
    for n in 0..90 {
      twinkle = 0.09 + 0.06 * (seconds * 1.5 + F64(n)).sin().abs()
      disc(pen, "#e9eeff", scatter(n, 1) * width, scatter(n, 2) * 42.0, twinkle)
    }
  }

  (x, y) = (theme.sun_at.0 * width, theme.sun_at.1 * 100.0)
  glow = pen.create_radial_gradient(x, y, 3, x, y, 24)
  glow.add_color_stop(0, "{theme.sun}{if theme.is_night { "40" } else { "a0" }}")
  glow.add_color_stop(1, "{theme.sun}00")
  pen.fill_style = glow
  pen.fill_rect(x - 24.0, y - 24.0, 48, 48)
  disc(pen, theme.sun, x, y, 3.8)
}

fn clouds(pen: Pen, view: Camera, theme: Theme) {
  pen.fill_style = theme.cloud
  for n in view.slots(44.0) {
    x = (F64(n) + scatter(n, 3) * 0.6) * 44.0
    placed(pen, x, 14.0 + 16.0 * scatter(n, 4), size: 0.6 + 0.6 * scatter(n, 5), () => {
      pen.begin_path()
      pen.round_rect(-11, -1.2, 22, 2.4, 1.2)
      pen.round_rect(-7, -3.4, 11, 4, 2)
      pen.round_rect(-4, -5, 6, 5, 2.5)
      pen.round_rect(1, -2.6, 7, 3, 1.5)
      pen.fill()
    })
  }
}

fn ridge(pen: Pen, view: Camera, color: Str, y_at: fn(F64) -> F64) {
  corners = [(view.right() + 2.0, 120.0), (view.left() - 2.0, 120.0)]
  polygon(pen, color, view.outline(2.0, y_at) + corners)
}

fn skyline(pen: Pen, view: Camera, theme: Theme, seconds: F64) {
  match theme.skyline {
    :downs => {}
    :volcano => placed(pen, 32.0, 50.0, () => volcano(pen, theme, seconds))
    :alps => for n in view.slots(24.0) { alp(pen, theme, n) }
  }

  ridge(pen, view, theme.mountains, x => {
    43.0 - 4.0 * (x / 19.0).sin() - 2.0 * (x / 8.3 + 1.0).sin() - 0.6 * (x / 3.1).sin()
  })
}

fn volcano(pen: Pen, theme: Theme, seconds: F64) {
  for n in 0..14 {
    age = (F64(n) / 14.0 + seconds / 40.0).floor_mod(1.0)
    x = age * age * 22.0 + 2.0 * scatter(n, 6) - 1.0
    disc(
      pen,
      "rgb(70 45 70 / {(0.5 * (1.0 - age)).round_to(2)})",
      x,
      -26.0 - age * 19.0,
      2.0 + age * 7.0,
    )
  }

  oval(pen, "#ff8a3d", 0.0, -26.0, 3.4, 1.2)
  polygon(pen, theme.mountains, [
    (-44.0, 0.0), (-22.0, -11.0), (-10.0, -20.0), (-4.0, -26.6), (-1.0, -25.6), (2.0, -26.0),
    (4.0, -27.0), (11.0, -19.0), (17.0, -17.0), (26.0, -9.0), (46.0, 0.0),
  ])
}

fn alp(pen: Pen, theme: Theme, n: Int) {
  placed(pen, (F64(n) + scatter(n, 7) * 0.6) * 24.0, 50.0, size: 0.7 + 0.5 * scatter(n, 8), () => {
    polygon(pen, theme.mountains, [(-24.0, 0.0), (0.0, -27.0), (24.0, 0.0)])
    polygon(pen, "#b9c8e8", [
      (0.0, -27.0), (8.0, -18.0), (4.0, -19.5), (1.5, -16.0), (-2.0, -19.5), (-8.0, -18.0),
    ])
    polygon(pen, "#0b133030", [(-24.0, 0.0), (0.0, -27.0), (-2.0, -19.5), (-4.0, 0.0)])
  })
}

fn far_hill_y(x: F64) -> F64 { 51.0 - 3.5 * (x / 15.0 + 2.0).sin() - 1.5 * (x / 6.7).sin() }

fn far_hills(pen: Pen, view: Camera, theme: Theme) {
  ridge(pen, view, theme.far_hills, far_hill_y)
  for n in view.slots(5.0) {
    x = (F64(n) + scatter(n, 9)) * 5.0
    placed(pen, x, far_hill_y(x) + 0.3, size: 0.35, () => {
      if n.floor_mod(17) == 5 {
        temple(pen, theme.far_hills)
      } else if scatter(n, 10) < 0.4 {
        flora.tree(pen, theme, theme.far_hills, n)
      }
    })
  }
}

fn temple(pen: Pen, color: Str) {
  box(pen, color, -10.0, -2.0, 20.0, 8.0)
  for column in 0..6 { box(pen, color, -8.6 + 3.2 * F64(column), -10.0, 1.3, 8.2) }

  polygon(pen, color, [(-9.6, -9.6), (-9.6, -11.0), (0.0, -15.0), (9.6, -11.0), (9.6, -9.6)])
}

fn near_hill_y(x: F64) -> F64 { 62.0 - 4.0 * (x / 21.0).sin() - 1.5 * (x / 9.0 + 4.0).sin() }

fn near_hills(pen: Pen, view: Camera, theme: Theme) {
  ridge(pen, view, theme.near_hills, near_hill_y)
  for n in view.slots(7.0) {
    if scatter(n, 11) < 0.5 { continue }
    x = (F64(n) + scatter(n, 12)) * 7.0
    placed(
      pen,
      x,
      near_hill_y(x) + 0.4,
      size: 0.7,
      () => flora.tree(pen, theme, theme.near_hills, n),
    )
  }
}

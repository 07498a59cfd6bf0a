// The arches that carry the rails, and the ground that they stand on.
import browser
import math { pi }
import ../rules/track { Track }
import ./camera { Camera, rail_y }
import ./flora
import ./shapes { Pen, box, placed, polygon, scatter, stroke, trace_path }
import ./theme { Theme }

const bay = 6.4
const arch_radius = 2.3

// From the rails down to the crown of an arch.
const deck_depth = 2.3

pub fn draw(pen: Pen, camera: Camera, theme: Theme, track: Track) {
  masonry(pen, camera, theme, track)
  for n in camera.slots(bay) { arch_stones(pen, theme, arch_center(track, n)) }

  deck(pen, camera, theme, track)
  for x in [1.8, F64(track.length()) - 1.8] {
    placed(pen, x, rail_y(track, x), () => buffer_stop(pen, theme))
  }

  ground(pen, camera, theme, track)
}

fn arch_center(track: Track, n: Int) -> (F64, F64) {
  x = F64(n) * bay
  (x, rail_y(track, x) + deck_depth + arch_radius)
}

// The wall is one shape. Its outline runs back over the arches, and then forward along the rails.
fn masonry(pen: Pen, camera: Camera, theme: Theme, track: Track) {
  floor = camera.bottom() + 1.0
  trace_path(pen, camera.outline(1.5, x => rail_y(track, x)))
  for n in reverse camera.slots(bay) {
    (x, y) = arch_center(track, n)
    pen.line_to(x + arch_radius, floor)
    pen.arc(x, y, arch_radius, 0, pi, true)
    pen.line_to(x - arch_radius, floor)
  }

  pen.fill_style = theme.stone
  pen.fill()
}

fn arch_stones(pen: Pen, theme: Theme, center: (F64, F64)) {
  placed(pen, center.0, center.1, () => {
    pen.stroke_style = theme.stone_shade
    pen.line_width = 0.6
    pen.set_line_dash([0.64, 0.11])
    pen.begin_path()
    pen.arc(0, 0, arch_radius + 0.3, 0, pi, true)
    pen.stroke()

    pier = bay - 2.0 * arch_radius
    box(pen, theme.stone_shade, arch_radius - 0.15, 0.3, pier + 0.3, 0.35)
    box(pen, "#00000022", arch_radius, 0.65, 0.4, 30.0)
    for course in 1..10 {
      box(pen, "#00000018", arch_radius, 0.65 + 1.1 * F64(course), pier, 0.08)
    }
  })
}

// The water runs in an open channel, just under the rails.
fn deck(pen: Pen, camera: Camera, theme: Theme, track: Track) {
  rails = camera.outline(1.5, x => rail_y(track, x))
  band(pen, rails, theme.stone_shade, 1.3, 0.3)
  band(pen, rails, if theme.is_night { "#4a78ad" } else { "#58aec4" }, 0.85, 0.5)
  band(pen, rails, theme.stone_shade, 0.4, 0.4)
  band(pen, rails, "#3a2b24", 0.1, 0.2)
}

fn band(pen: Pen, rails: [(F64, F64)], color: Str, depth: F64, width: F64) {
  placed(pen, 0.0, depth, () => stroke(pen, color, width, rails))
}

fn buffer_stop(pen: Pen, theme: Theme) {
  box(pen, theme.stone_shade, -0.5, -2.6, 1.0, 2.6)
  box(pen, theme.stone, -0.7, -3.0, 1.4, 0.4)
  box(pen, "#a8322a", -0.5, -1.5, 1.0, 0.7)
}

// The ground has the same hills as the rails but larger, so the arches are tallest in the valleys.
fn ground_y(track: Track, x: F64) -> F64 {
  around = [-45.0, -22.0, 22.0, 45.0].map(step => rail_y(track, x + step)).sum() / 4.0
  depth = 8.5 + 1.2 * (rail_y(track, x) - around) + 0.4 * (x / 7.0).sin()
  rail_y(track, x) + depth.hypot(1.8)
}

fn ground(pen: Pen, camera: Camera, theme: Theme, track: Track) {
  floor = camera.bottom() + 1.0
  turf = pen.create_linear_gradient(0, camera.y + 3.0, 0, floor)
  turf.add_color_stop(0, theme.grass)
  turf.add_color_stop(1, theme.deep_grass)
  pen.fill_style = turf
  corners = [(camera.right() + 2.0, floor), (camera.left() - 2.0, floor)]
  trace_path(pen, camera.outline(1.5, x => ground_y(track, x)) + corners)
  pen.fill()

  if theme.skyline != :alps { vineyards(pen, camera, theme, track) }
  for n in camera.slots(9.0) {
    x = (F64(n) + scatter(n, 30)) * 9.0
    if scatter(n, 31) < 0.25 or is_vineyard(x) { continue }
    y = max(ground_y(track, x) + 1.0, rail_y(track, x) + 9.0) + 5.0 * scatter(n, 32)
    placed(pen, x, y, size: 0.8, () => flora.tree(pen, theme, theme.leaves, n))
  }
}

fn is_vineyard(x: F64) -> Bool { x.floor_mod(70.0) < 24.0 }

fn vineyards(pen: Pen, camera: Camera, theme: Theme, track: Track) {
  for n in camera.slots(1.6) {
    x = F64(n) * 1.6
    if not is_vineyard(x) { continue }
    y = ground_y(track, x)
    for row in [1.0, 2.0, 3.0] {
      placed(pen, x - 0.6 * row, y + 1.7 * row, () => flora.vine(pen, theme))
    }
  }
}

// The stations, and the marker over the wagon that's wanted next.
import browser
import ../errand { wanted_stop }
import ../numerals { roman }
import ../rules/journey { Journey }
import ../rules/porters { Stop, platform_reach, unloading_ticks }
import ../rules/units { in_meters }
import ./camera { Camera, rail_y }
import ./figures
import ./rolling_stock { point_on }
import ./shapes { Pen, box, disc, lettering, placed, polygon, stroke }

const reach = in_meters(platform_reach)
const marble = "#f4ecdb"
const marble_shade = "#cdbf9f"
const gold = "#f2c14e"
const green = "#3f9b4b"
const red = "#a8322a"

pub fn draw(pen: Pen, camera: Camera, journey: Journey, seconds: F64) {
  for stop in journey.stops {
    x = F64(stop.station.x)
    if not (camera.left() - 12.0 < x < camera.right() + 12.0) { continue }
    placed(pen, x, rail_y(journey.line.track, x), () => {
      portico(pen, stop.station.name)
      platform(pen, stop)
      porters(pen, stop, seconds)
    })
  }
}

fn portico(pen: Pen, name: Str) {
  box(pen, "#41606a", -7.0, -7.2, 14.0, 7.2)
  box(pen, "#00000030", -7.0, -7.2, 14.0, 0.7)
  for x in [-7.0, -4.9, 4.9, 7.0] {
    box(pen, marble, x - 0.4, -7.2, 0.8, 7.2)
    box(pen, marble_shade, x - 0.4, -7.2, 0.22, 7.2)
    box(pen, marble, x - 0.62, -7.2, 1.24, 0.45)
  }

  box(pen, marble, -7.8, -8.8, 15.6, 1.6)
  polygon(pen, "#b5532f", [(-8.6, -8.7), (0.0, -11.6), (8.6, -8.7)])
  polygon(pen, marble_shade, [(-6.0, -9.05), (0.0, -11.05), (6.0, -9.05)])
  disc(pen, gold, 0.0, -9.85, 0.55)
  lettering(pen, name.upper_ascii().replace("U", "V"), "#6b2a1c", 0.0, -8.0, 1.25)
}

// The light between the banners is just as wide as the place where the wagon's middle has to stop.
// It fills with green as the porters work.
fn platform(pen: Pen, stop: Stop) {
  done = F64(stop.ticks_worked) / F64(unloading_ticks)
  box(pen, "#ffe9a0", -reach, -6.5, 2.0 * reach, 6.5)
  box(pen, "#a8dc98", -reach, -6.5 * done, 2.0 * reach, 6.5 * done)
  for x in [-reach, reach] {
    box(pen, "#3a2b24", x - 0.07, -7.0, 0.14, 7.0)
    placed(pen, x, -6.8, () => {
      cloth = [(-1.1, 0.0), (1.1, 0.0), (1.1, 2.0), (0.0, 1.6), (-1.1, 2.0)]
      polygon(pen, if stop.is_served() { green } else { red }, cloth)
      lettering(pen, roman(stop.station.wagon), "#fff3cf", 0.0, 0.8, 1.0)
    })
  }
}

// The edge of the platform, which goes over the masonry.
pub fn draw_edges(pen: Pen, journey: Journey) {
  for stop in journey.stops {
    x = F64(stop.station.x)
    placed(pen, x, rail_y(journey.line.track, x), () => {
      box(pen, marble, -8.0, 0.2, 16.0, 1.25)
      box(pen, marble_shade, -8.0, 1.2, 16.0, 0.3)
      box(pen, if stop.is_served() { green } else { red }, -reach, 0.2, 2.0 * reach, 1.3)
    })
  }
}

// Once they've been served, they cheer, and what was delivered stands along the platform.
fn porters(pen: Pen, stop: Stop, seconds: F64) {
  for x in [-5.9, 5.9] {
    hop = if stop.is_served() { (seconds * 6.0 + x).sin().abs() * 0.6 } else { 0.0 }
    placed(pen, x, -hop, size: 1.3, () => figures.porter(pen, hop))
  }

  if not stop.is_served() { return }
  for n in 0..stop.jars {
    placed(pen, 0.62 * F64(n) - 3.4, 0.0, () => figures.amphora(pen, figures.clay))
  }
}

pub fn mark_wanted_wagon(pen: Pen, journey: Journey, seconds: F64) {
  stop = wanted_stop(journey) else return
  (x, y) = point_on(journey.line.track, journey.train.cars[stop.station.wagon], 0.0, -4.5)
  placed(pen, x, y - 0.2 * (seconds * 4.0).sin().abs(), () => {
    arrow = [(0.0, 0.0), (-0.75, -1.1), (0.75, -1.1), (0.0, 0.0), (-0.75, -1.1)]
    stroke(pen, "#fff3cf", 0.26, arrow)
    polygon(pen, red, arrow)
  })
}

import test_tabs { BoundingBox, TestColor, css, wait }
import ../helpers {
  Device, Twin, coarse_desktop, color_in_scene, color_seen, desktop, follow, hold_key, open_game,
  pressures, slow_desktop, text_of,
}
import ../rules/helpers as journeys { Script, brake, hasty, rough, wrecked }
import ../rules/journey { Journey }
import ../rules/levers { Levers }
import ../rules/lines { Route, line_of }
import ../rules/units { in_meters }
import ../scene/camera { Camera, rail_level, rail_y }
import ../scene/counts { Plate, plates_of }
import ../scene/rolling_stock { point_on }

with test_tabs

// Wagons I to V start at these places.
const wagons = [34.825, 29.85, 24.875, 19.9, 14.925]

test "the senators' canopy is over wagon III, and the marker is over wagon II" {
  tab = open_game()
  journey = Journey(line_of(:appia))
  expect wagons.map(x => color_in_scene(tab, journey, x, -4.05) == "#6b2377")
    == [false, false, true, false, false]
  expect wagons.map(x => color_in_scene(tab, journey, x, -5.3) == "#a8322a")
    == [false, true, false, false, false]
}

test "chains glow orange under steam, and buffers glow blue under the brake" {
  tab = open_game()
  var twin = Twin(:appia, desktop)
  for (key, levers) in [("right", Levers { ahead: true }), ("down", Levers { brake: true })] {
    hold_key(tab, key, 4s)
    for _ in 0..40 { twin.advance(levers) }

    (train, track) = (twin.journey().train, twin.journey().line.track)
    expect train.coupling(2).grip() == (if levers.ahead { :taut } else { :touching })
    between = in_meters(train.cars[1].at + train.cars[2].at) / 2.0
    glow =
      color_seen(tab, twin.film.camera, track, between, if levers.ahead { -0.75 } else { -1.7 })
    expect if levers.ahead { glow.r > glow.b + 100 } else { glow.b > glow.r + 80 }
  }
}

test "the game keeps time when a frame isn't a whole number of ticks" {
  tab = open_game()
  tab.set_frame_rate(30)
  wait(1s)

  // A frame is six ticks and two thirds, so dropping the part would give 72%.
  hold_key(tab, "down", 2s)
  expect pressures(tab) == "0% | 80% | 0%"
}

test "a stalled frame counts as a quarter of a second" {
  tab = open_game()
  tab.set_frame_rate(1)
  wait(2s)
  hold_key(tab, "down", 40s)
  expect text_of(tab, "#time dd") == "0:10 / 1:15"
}

fn is_orange(color: TestColor) -> Bool {
  color.r > 200 and color.r > color.b + 100 and color.r > color.g + 30
}

// The canvas's colors along the middle of a taut chain, just beside it, and well above it.
data ChainColors { along: List<TestColor>, beside: TestColor, above: TestColor }

fn taut_chains(route: Route, seconds: Int) -> List<ChainColors> {
  tab = open_game(line: line_of(route).name, on: slow_desktop)
  var twin = Twin(route, slow_desktop)
  for left in reverse 0..4 * seconds {
    if left == 0 { tab.resize(900, 600, pixel_ratio: 2.0) }
    twin.drive(tab, Levers { ahead: true })
  }

  (train, track, camera) = (twin.journey().train, twin.journey().line.track, twin.film.camera)
  taut = train.cars.filter(
    car => train.coupling(car.number).grip() == :taut and in_meters(car.at) > camera.left()
  )
  expect taut.size >= 3
  taut.map(car => {
    (from, to) =
      (point_on(track, car, 1.95, -1.0), point_on(track, train.cars[car.number - 1], -1.95, -1.0))
    x = (from.0 + to.0) / 2.0
    down = (from.1 + to.1) / 2.0 - rail_y(track, x)
    ChainColors {
      along: [-0.1, 0.0, 0.1].map(shift => color_seen(tab, camera, track, x + shift, down)),
      beside: color_seen(tab, camera, track, x, down - 0.2),
      above: color_seen(tab, camera, track, x, down - 0.7),
    }
  })
}

test "a taut chain's glow doesn't fill the space between the wagons" {
  set_time_limit(2m)
  expect not is_orange(taut_chains(:appia, 4)[1].above)
}

test "each taut chain's glow follows it and leaves its links showing, by day and by night" {
  set_time_limit(2m)
  for chain in taut_chains(each(Route.appia, :augusta), 5) {
    expect is_orange(chain.beside) and not is_orange(chain.above)
    expect chain.along.any(color => color.r < 130)
  }
}

// The camera and the counts that the page should have after this script.
fn filmed(route: Route, script: Script, on: Device) -> (Camera, List<Plate>) {
  var twin = Twin(route, on)
  for (levers, ms) in script {
    for _ in 0..ms * on.frame_rate / 1_000 { twin.advance(levers) }
  }

  (twin.film.camera, plates_of(twin.film.effects, twin.journey(), twin.film.camera))
}

table drive_on(route: Route) -> (Script, Text) {
  :appia    => (hasty, "4: +3 jars, 5: +9 jars")
  :flaminia => (rough, "2: +3 jars, 4: +3 jars, 5: +2 jars, 6: +3 jars, 7: +1 jar")
  else      => (wrecked, "1: +8 jars, 3: +4 jars, 8: Ave!")
}

test "a second after a delivery, a phone shows each count over its wagon, with nothing across it" {
  set_time_limit(5m)
  (route, width, height) =
    each((Route.appia, 390, 800), (:flaminia, 390, 800), (:augusta, 390, 800), (:augusta, 800, 390))

  (script, expected) = drive_on(route)
  device = Device { ..coarse_desktop, width, height }
  tab = open_game(line: line_of(route).name, on: device)
  follow(tab, script + [(brake, 750)])
  tab.resize(width, height, pixel_ratio: 2.0)
  follow(tab, [(brake, 250)])

  (camera, plates) = filmed(route, script + [(brake, 1_000)], device)
  expect plates.map(plate => "{plate.wagon}: {plate.words}").join(", ") == expected
  notices = tab.bounding_boxes(css(".panel, .orders, .race p"))
  expect tab.count(css(".split")) == 1
  for plate in plates {
    x = camera.width / 2.0 + (plate.x - camera.x) * camera.scale
    y = camera.height * rail_level + (plate.y - camera.y) * camera.scale
    (across, down) = (2.15 * camera.scale, 0.85 * camera.scale)
    box = BoundingBox { x: x - across, y: y - down, width: 2.0 * across, height: 2.0 * down }
    expect plate.off_by.abs() < 2.0 and not notices.any(notice => notice.overlaps(box))

    // The plate is cream, and its words are green.
    corners =
      [-0.7, 0.7].map(part => tab.color_at(css("canvas"), x + part * across, y + 0.7 * down))
    expect corners.all(color => (color.r, color.g, color.b) == (0xff, 0xfa, 0xf0))
    middle = List.filled_by(16, i => tab.color_at(css("canvas"), x - 8.0 + F64(i), y))
    expect middle.any(color => color.r < 90 and color.g > color.r + 40)
  }
}

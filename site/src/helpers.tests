import test_tabs { BoundingBox, BrowserTab, TestColor, css, open_blank_tab, wait }
import ./rules/computer_driver
import ./rules/helpers { Script, hold }
import ./rules/journey { Journey }
import ./rules/levers { Levers }
import ./rules/lines { Route, line_of }
import ./rules/track { Track }
import ./rules/units { in_meters }
import ./scene/camera { Camera, rail_level, rail_y }
import ./scene/helpers as scenes { Film }

// A pixel ratio for long drives, since painting the canvas is most of what they cost.
pub const coarse = 0.25

// What a test plays on. Small windows and few frames make long drives quick.
pub data Device { width: Int, height: Int, frame_rate: Int, pixel_ratio: F64, has_touch: Bool }

pub const desktop = Device {
  width: 900,
  height: 600,
  frame_rate: 10,
  pixel_ratio: 1.0,
  has_touch: false,
}

pub const slow_desktop = Device { ..desktop, frame_rate: 4 }
pub const coarse_desktop = Device { ..slow_desktop, pixel_ratio: coarse }

// On a touch screen, the words and the buttons are larger than for a mouse.
pub fn phone(width: Int, height: Int) -> Device {
  Device { ..coarse_desktop, width, height, has_touch: true }
}

// Opens a new tab, and starts a line in it.
pub fn open_game(line: Str = "Via Appia", on: Device = desktop) -> BrowserTab {
  tab = open_blank_tab()
  if on.has_touch { tab.add_touch_screen() }
  tab.visit("/")
  tab.resize(on.width, on.height, pixel_ratio: on.pixel_ratio)
  start_line(tab, line: line, on: on)
  tab
}

// Starts a line from the menu, and waits until its frames have begun to count.
pub fn start_line(tab: BrowserTab, line: Str = "Via Appia", on: Device = desktop) {
  tab.set_frame_rate(on.frame_rate)
  if on.has_touch { tab.tap("Drive the {line}") } else { tab.click("Drive the {line}") }
  wait(3s / on.frame_rate)
}

pub fn text_of(tab: BrowserTab, selector: Str) -> Text { tab.texts(css(selector)).join(" | ") }

pub fn hold_key(tab: BrowserTab, key: Str, time: Duration) {
  tab.key_down(key)
  wait(time)
  tab.key_up(key)
}

pub fn hold_finger(tab: BrowserTab, lever: Str, time: Duration) {
  tab.finger_down(lever, 20.0, 20.0)
  wait(time)
  tab.finger_up()
}

// Holds each of the script's levers in turn, by its key or by a finger.
pub fn follow(tab: BrowserTab, script: Script, by_touch: Bool = false) {
  for (levers, ms) in script {
    time = Duration.from_ms(ms)
    match key_and_label_of(levers) {
      some((_, label)) if by_touch => hold_finger(tab, label, time)
      some((key, _)) => hold_key(tab, key, time)
      none => wait(time)
    }
  }
}

fn key_and_label_of(levers: Levers) -> (Text, Text)? {
  match levers {
    Levers { ahead: true, .. } => ("right", "Steam")
    Levers { astern: true, .. } => ("left", "Reverse")
    Levers { brake: true, .. } => ("down", "Brake")
    else => none
  }
}

// The percentages on the reverse, brake and steam levers.
pub fn pressures(tab: BrowserTab) -> Text { text_of(tab, ".lever small") }

// A journey of the test's own, and its film, which keep step with the page's on this device.
pub type Twin { pub readonly film: Film, frame_ms: Int, held: Levers = Levers {} }

pub fn Twin.new(route: Route, on: Device) -> Twin {
  Twin { film: Film(Journey(line_of(route)), on.width, on.height), frame_ms: 1_000 / on.frame_rate }
}

pub fn Twin.journey(self) -> read Journey { @film.journey }

// Drives the twin for one frame.
pub fn Twin.advance(edit self, levers: Levers) {
  expect @journey().ms() < 300_000
  var next = copy @film.journey
  hold(edit next, levers, @frame_ms / 5)
  @film.advance(next, @frame_ms)
}

// Drives the page by its keys for one frame, and the twin by the same levers.
pub fn Twin.drive(edit self, tab: BrowserTab, levers: Levers) {
  set_key(tab, "right", @held.ahead, levers.ahead)
  set_key(tab, "left", @held.astern, levers.astern)
  set_key(tab, "down", @held.brake, levers.brake)
  @held = levers
  wait(Duration.from_ms(@frame_ms))
  @advance(levers)
}

fn set_key(tab: BrowserTab, key: Str, was_down: Bool, is_down: Bool) {
  if is_down and not was_down { tab.key_down(key) }
  if was_down and not is_down { tab.key_up(key) }
}

// Drives a `slow_desktop` until the journey is over. `choose` decides the levers at each frame.
pub fn drive_to_the_end(tab: BrowserTab, route: Route, choose: fn(Journey) -> Levers) -> Journey {
  var twin = Twin(route, slow_desktop)
  while not twin.journey().is_over() { twin.drive(tab, choose(twin.journey())) }

  twin.journey()
}

// A line's record, which may have figures that the game would refuse.
pub data Record { route: Route = :appia, wreaths: Int, broken: Int, seconds: Int }

// The text in which these are saved. It's spelled out here, so that it checks the game's own.
pub fn text_of_records(records: [Record]) -> Text {
  entries = records.map(record => {
    Record { route, wreaths, broken, seconds } = record
    "\"{route.name}\":\{\"wreaths\":{wreaths},\"broken\":{broken},\"seconds\":{seconds}}"
  })

  `{"lines":{` + entries.join(",") + `}}`
}

// Saves just these records, as another tab would.
pub fn store_records(tab: BrowserTab, records: [Record]) {
  tab.store(:local, "records", text_of_records(records))
}

pub fn is_within(inner: BoundingBox, outer: BoundingBox, margin: F64 = 0.0) -> Bool {
  inner.x >= outer.x + margin
    and inner.x + inner.width <= outer.x + outer.width - margin
    and inner.y >= outer.y + margin
    and inner.y + inner.height <= outer.y + outer.height - margin
}

// These have to lie within the stone's groove, which is 13 pixels from its edge.
pub fn expect_in_groove(tab: BrowserTab, selector: Str) {
  (window, stone) = (tab.bounding_box(css("main")), tab.bounding_box(css("dialog")))
  expect is_within(stone, window)
  for box in tab.bounding_boxes(css("dialog :is({selector})")) {
    expect (window, is_within(box, stone, margin: 13.0)) == (window, true)
  }
}

// All of the pause or the tablet has to lie within its groove, with nothing left to scroll to.
pub fn expect_to_fit(tab: BrowserTab, width: Int, height: Int) {
  tab.resize(width, height)
  expect_in_groove(tab, "h2, dt, dd, li, svg, b, small, p, .comparisons span, button")
  shown = tab.bounding_box(css(".inscription"))
  expect tab.bounding_boxes(css(".inscription > *")).all(box => is_within(box, shown))
}

// The smallest windows that the page is for, common ones, and those at each edge of its layouts.
pub fn windows() -> List<(Int, Int)> {
  var sizes: List<(Int, Int)> = [
    (320, 568), (360, 640), (390, 800), (667, 331), (800, 390), (844, 340), (1_280, 800),
  ]
  for width in [568, 600, 601, 861] {
    for height in [320, 480, 481] { sizes.push((width, height)) }
  }

  sizes
}

// Keeps the engine to about this many meters a second, gently enough that no chain snaps.
pub fn at_pace(journey: Journey, pace: F64) -> Levers {
  speed = in_meters(journey.train.cars[0].speed)
  Levers {
    ahead: speed < pace and journey.pressure.steam < 600,
    brake: speed > pace + 1.0 and journey.pressure.brake < 500,
  }
}

// Hurries at full steam and then full brake, and leaves the last few meters to the computer's
// driver.
pub fn hurriedly(journey: Journey) -> Levers {
  stop = journey.next_stop() else return Levers {}
  distance = in_meters(journey.distance_to(stop.station))
  speed = in_meters(journey.train.cars[0].speed)
  if distance < 8.0 { return computer_driver.levers_for(journey) }
  is_far = distance > speed * speed / 4.0 + speed * 1.6
  Levers { ahead: is_far, brake: not is_far }
}

// The canvas's color at x meters along the line, and `down` meters below the rails.
pub fn color_seen(tab: BrowserTab, camera: Camera, track: Track, x: F64, down: F64) -> TestColor {
  tab.color_at(
    css("canvas"),
    camera.width / 2.0 + (x - camera.x) * camera.scale,
    camera.height * rail_level + (rail_y(track, x) + down - camera.y) * camera.scale,
  )
}

// The same, once the camera has come to rest on this journey.
pub fn color_in_scene(tab: BrowserTab, journey: Journey, x: F64, down: F64) -> Text {
  color = color_seen(tab, Camera.on(journey, 900.0, 600.0), journey.line.track, x, down)
  "#{color.r.hex(2)}{color.g.hex(2)}{color.b.hex(2)}"
}

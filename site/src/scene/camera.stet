// Which part of the world is in the window. The world is drawn in meters, with y running downward.
import ../errand { pressing_snap, wanted_stop }
import ../rules/journey { Journey }
import ../rules/track { Track }
import ../rules/units { in_meters }

// Hills are drawn steeper than they are, so that a player can see them coming.
const relief = 2.0

pub fn rail_y(track: Track, x: F64) -> F64 { -relief * track.height(x) }

pub fn rail_angle(track: Track, x: F64) -> F64 { (-relief * track.slope(x)).atan() }

// The window is `width` by `height` pixels, and `scale` of those make a meter.
pub data Camera { x: F64, y: F64, scale: F64, width: F64, height: F64 }

// How far down the window the rails are kept.
pub const rail_level = 0.52

const room_ahead = 26.0
const room_behind = 8.0
const room_for_a_car = 5.3

// Any smaller, and the jars couldn't be made out. A narrow window then shows part of the train.
const least_scale = 10.0

// A count's wagon is kept this far from the window's edge.
const room_for_a_count = 3.5

// `counts` has the places of any counts to keep in view. If they don't all fit, later ones win.
pub fn Camera.on(journey: Journey, width: F64, height: F64, counts: [F64] = []) -> Camera {
  cars = journey.train.cars
  length = F64(cars.size - 1) * room_for_a_car
  scale = min(max(width / (length + room_ahead + room_behind), least_scale), height / 32.0)
  span = width / scale

  whole_train = in_meters(cars[0].at) + (room_ahead - length - room_behind) / 2.0
  subject = subject_of(journey)
  least_ahead = min(room_ahead, span * 0.42)
  var x = whole_train.clamp(subject + least_ahead - span / 2.0, subject + span * 0.3)
  leeway = max(span / 2.0 - room_for_a_count, 0.0)
  for place in counts { x = x.clamp(place - leeway, place + leeway) }

  y = [-0.25, -0.12, 0.0, 0.12, 0.25].map(part => rail_y(journey.line.track, x + span * part)).sum()
    / 5.0
  Camera { x, y, scale, width, height }
}

// What has to stay in view: a snapped chain, or a wagon that's near its station, or the engine.
fn subject_of(journey: Journey) -> F64 {
  cars = journey.train.cars
  if pressing_snap(journey) is some(snap) { return in_meters(cars[snap.wagon - 1].at) }

  station = wanted_stop(journey)?.station else return in_meters(cars[0].at)
  is_near = in_meters(journey.distance_to(station)) < 18.0
  in_meters(cars[if is_near { station.wagon } else { 0 }].at)
}

// Even at top speed, the camera's lag leaves a wagon in view that's aimed this far from the edge.
const room_to_follow = 12.0

// The camera, moved just as far as it takes to show the wagon that's at x.
pub fn Camera.showing(self, track: Track, x: F64) -> Camera {
  leeway = max(@width / @scale / 2.0 - room_to_follow, 0.0)
  Camera { ..self, x: @x.clamp(x - leeway, x + leeway), y: rail_y(track, x) }
}

pub fn Camera.eased_toward(self, aim: Camera, seconds: F64) -> Camera {
  part = 1.0 - (-3.0 * seconds).exp()
  Camera { ..aim, x: @x + (aim.x - @x) * part, y: @y + (aim.y - @y) * part }
}

pub fn Camera.left(self) -> F64 { @x - @width / 2.0 / @scale }

pub fn Camera.right(self) -> F64 { @x + @width / 2.0 / @scale }

pub fn Camera.bottom(self) -> F64 { @y + @height * (1.0 - rail_level) / @scale }

// The numbers of the things that are in view, or nearly, if there's one every `spacing` meters.
pub fn Camera.slots(self, spacing: F64) -> List<Int> {
  first = (@left() / spacing).floor().to_int_clamped(-1_000_000, 1_000_000) - 1
  last = (@right() / spacing).ceil().to_int_clamped(first, 1_000_000) + 1
  List.filled_by(last - first + 1, i => first + i)
}

// Points along a curve, from one side of the window to the other.
pub fn Camera.outline(self, spacing: F64, y_at: fn(F64) -> F64) -> List<(F64, F64)> {
  @slots(spacing).map(n => (F64(n) * spacing, y_at(F64(n) * spacing)))
}

import ../happenings
import ../rules/journey { Journey }
import ../rules/units { in_meters }
import ./camera { Camera }
import ./counts { places_to_show }
import ./effects { Effects }

pub fn camera_for(effects: Effects, journey: Journey, width: F64, height: F64) -> Camera {
  Camera.on(journey, width, height, counts: places_to_show(effects, journey))
}

// What the canvas should be showing, frame by frame. It checks the loop in views/stage.stet, so
// don't merge it with that. `followed` is a wagon that has to be kept in view.
pub data Film { journey: Journey, effects: Effects, camera: Camera, followed: Int? }

pub fn Film.new(journey: Journey, width: Int, height: Int, followed: Int? = none) -> Film {
  camera = Camera.on(journey, F64(width), F64(height))
  var film = Film { journey, effects: Effects(), camera, followed }
  film.camera = film.aim()
  film
}

// Goes on by one frame, in which the journey has come to `next`.
pub fn Film.advance(edit self, next: Journey, ms: Int) {
  seconds = F64(ms) / 1_000.0
  before = replace(edit @journey, next)
  @effects.advance(before, next, seconds)
  for happening in happenings.between(before, next) { @effects.show(next, happening) }

  @camera = @camera.eased_toward(@aim(), seconds)
}

fn Film.aim(self) -> Camera {
  camera = camera_for(@effects, @journey, @camera.width, @camera.height)
  wagon = @followed else return camera
  camera.showing(@journey.line.track, in_meters(@journey.train.cars[wagon].at))
}

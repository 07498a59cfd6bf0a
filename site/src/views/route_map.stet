// The whole line in profile, with its stations and the train.
must not panic

import ../game
import ../ghost
import ../numerals { roman }
import ../rules/mishaps { Cause }
import ../rules/track { Track }
import ../rules/units { in_meters }
import ../shown

pub view RouteMap() {
  live track = shown.journey.line.track

  <div class="map" role="img" aria-label="The hills and stations of the line">
    <Profile track={@track}/>
    for i, stop in shown.journey.stops key i {
      <span
        class="stop"
        class.served={stop.is_served()}
        style.left="{across(@track, F64(stop.station.x))}%"
      >
        {roman(stop.station.wagon)}
      </span>
    }
    for i, mishap in game.mishaps key i {
      <Mark
        cause={mishap.first().cause}
        style.left="{across(@track, in_meters(mishap.first().at))}%"
      />
    }
    if ghost.seen is some(seen) {
      x = in_meters(seen.playback.journey.train.cars[0].at)
      <span class="ring" style.left="{across(@track, x)}%" style.top="{down(@track, x)}%"></span>
    }
    for i, car in shown.journey.train.cars key i {
      x = in_meters(car.at)
      <span
        class="dot"
        class.engine={i == 0}
        style.left="{across(@track, x)}%"
        style.top="{down(@track, x)}%"
      ></span>
    }
  </div>
}

// The sign for a mishap of this cause.
pub view Mark(cause: Cause, ...span) {
  <span class="mark mark-{cause.name}" aria-hidden="true" ...>
    match cause {
      :snatch => "▲"
      :run_in => "■"
    }
  </span>
}

pub view Profile(track: Track) {
  live points = List.filled_by(101, percent => {
    "{percent},{down(track, F64(percent * track.length()) / 100.0)}"
  })

  <svg viewBox="0 0 100 100" preserveAspectRatio="none" aria-hidden="true">
    <polygon points="0,100 {@points.join(" ")} 100,100"/>
  </svg>
}

// These two are percentages of the map's width and height.
fn across(track: Track, x: F64) -> F64 { (100.0 * x / F64(track.length())).round_to(1) }

fn down(track: Track, x: F64) -> F64 {
  heights = track.knots.map(knot => knot.height)
  (lowest, highest) = (heights.min() else 0.0, heights.max() else 0.0)
  (88.0 - 64.0 * (track.height(x) - lowest) / max(highest - lowest, 7.0)).round_to(1)
}

// The canvas, and the loop that runs the game a frame at a time.
must not panic

import browser
import ../game
import ../ghost
import ../happenings
import ../replay
import ../rules/units { in_meters }
import ../scene/camera { Camera }
import ../scene/counts { places_to_show }
import ../scene/effects { Effects }
import ../scene/scene
import ../scene/shapes { Pen }
import ../scene/theme { theme_of }
import ../shown
import ../sound

// A stalled tab mustn't send the train off by itself, so a longer gap between frames counts as
// this.
const longest_frame_ms = 250.0

pub view Stage() {
  <canvas
    role="img"
    aria-label="The train on the {game.journey.line.name}"
    on.mount={await animate(element)}
  ></canvas>
}

fn animate(canvas: HTMLCanvasElement) {
  pen = canvas.get_context("2d") else return
  var last_frame = await Window.next_frame()
  var cuts = shown.cuts, effects = Effects(), camera = aim(effects)
  loop {
    fit(canvas, pen, camera)
    theme = theme_of(game.route)
    rival = ghost.seen?.playback.journey
    scene.draw(pen, shown.journey, rival, effects, camera, theme, last_frame / 1_000.0)

    var now = await Window.next_frame()

    // What a cut skips is neither seen nor heard.
    if shown.cuts != cuts {
      // Choosing a ghost can stall the page, so a new journey is timed from the next frame.
      if shown.cuts.to_journey != cuts.to_journey {
        now = await Window.next_frame()
        last_frame = now
      }

      (cuts, effects) = (shown.cuts, Effects())
      camera = aim(effects)
    }

    before = copy shown.journey
    seconds = shown.advance(min(now - last_frame, longest_frame_ms))
    after = shown.journey
    last_frame = now

    // This never happens, but the proof that the loop can't panic doesn't see into the page's vars.
    if after.train.cars.size != before.train.cars.size { continue }

    effects.advance(before, after, seconds)
    for happening in happenings.between(before, after) {
      effects.show(after, happening)
      if game.phase != :choosing { sound.play(happening) }
    }

    camera = camera.eased_toward(aim(effects), seconds)
  }
}

fn aim(effects: Effects) -> Camera {
  (width, height) = Window.size()
  journey = shown.journey
  counts = places_to_show(effects, journey)
  camera = Camera.on(journey, F64(max(width, 1)), F64(max(height, 1)), counts: counts)
  wagon = journey.train.cars.get(replay.followed else return camera) else return camera
  camera.showing(journey.line.track, in_meters(wagon.at))
}

// Gives the canvas a pixel for each of the screen's. More than two across would cost more than it
// shows.
fn fit(canvas: HTMLCanvasElement, pen: Pen, camera: Camera) {
  ratio = min(window.device_pixel_ratio, 2.0)
  width = (camera.width * ratio).to_int_clamped(1, 16_384)
  height = (camera.height * ratio).to_int_clamped(1, 16_384)
  if (canvas.width, canvas.height) != (width, height) {
    canvas.width = width
    canvas.height = height
  }

  pen.set_transform(ratio, 0, 0, ratio, 0, 0)
}

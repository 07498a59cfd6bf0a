// The canvas, and the loop that runs the game a frame at a time.
must not panic

import browser
import ../game
import ../ghost
import ../happenings
import ../replay
import ../rules/units { in_meters, ticks_a_second }
import ../scene/camera { Camera }
import ../scene/counts { places_to_show }
import ../scene/effects { Effects }
import ../scene/scene
import ../scene/shapes { Pen }
import ../scene/theme { theme_of }
import ../sound

// A stalled tab mustn't send the train off by itself, so a longer gap between frames counts as
// this.
const longest_frame_ms = 250.0

pub view Stage() {
  <canvas
    role="img"
    aria-label="The train on the {game.journey.line.name}"
    on.mount={await animate(element)}
  ></canvas>
}

fn animate(canvas: HTMLCanvasElement) {
  pen = canvas.get_context("2d") else return
  loop { await show_outing(canvas, pen) }
}

// Runs one journey, and returns when another has taken its place.
fn show_outing(canvas: HTMLCanvasElement, pen: Pen) {
  var last_frame = await Window.next_frame()
  outing = game.outing
  var shown = copy replay.journey, cut = replay.cut
  var effects = Effects(shown), camera = aim(effects)
  loop {
    fit(canvas, pen, camera)
    theme = theme_of(game.route)
    rival = ghost.seen?.playback.journey
    scene.draw(pen, shown, rival, effects, camera, theme, last_frame / 1_000.0)

    now = await Window.next_frame()
    if game.outing != outing { return }

    // What a jump skips is neither seen nor heard.
    if cut != replay.cut {
      (shown, cut) = (copy replay.journey, replay.cut)
      effects = Effects(shown)
      camera = aim(effects)
    }

    ms = min(now - last_frame, longest_frame_ms)
    ticks = if replay.is_on { replay.advance(ms) } else { game.advance(ms) }
    seconds = F64(ticks) / F64(ticks_a_second)
    last_frame = now

    // A train of another length is another journey's, whatever `outing` says.
    before = replace(edit shown, replay.journey)
    if not effects.suit(shown) { return }

    effects.advance(before, shown, seconds)
    for happening in happenings.between(before, shown) {
      effects.show(shown, happening)
      if game.phase != :choosing { sound.play(happening) }
    }

    camera = camera.eased_toward(aim(effects), seconds)
  }
}

fn aim(effects: Effects) -> Camera {
  (width, height) = Window.size()
  journey = replay.journey
  counts = places_to_show(effects, journey)
  camera = Camera.on(journey, F64(max(width, 1)), F64(max(height, 1)), counts: counts)
  wagon = journey.train.cars.get(replay.followed else return camera) else return camera
  camera.showing(journey.line.track, in_meters(wagon.at))
}

// Gives the canvas a pixel for each of the screen's. More than two across would cost more than it
// shows.
fn fit(canvas: HTMLCanvasElement, pen: Pen, camera: Camera) {
  ratio = min(window.device_pixel_ratio, 2.0)
  width = (camera.width * ratio).to_int_clamped(1, 16_384)
  height = (camera.height * ratio).to_int_clamped(1, 16_384)
  if (canvas.width, canvas.height) != (width, height) {
    canvas.width = width
    canvas.height = height
  }

  pen.set_transform(ratio, 0, 0, ratio, 0, 0)
}

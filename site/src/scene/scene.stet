// All that's on the canvas.
import browser
import ../rules/journey { Journey }
import ./aqueduct
import ./backdrop
import ./camera { Camera, rail_level }
import ./counts
import ./effects { Caption, Effects, Mote, opacity_at }
import ./figures
import ./ghost_train
import ./rolling_stock
import ./shapes { Pen, disc, lettering, placed, polygon }
import ./stations
import ./theme { Theme }

pub fn draw(
  pen: Pen,
  journey: Journey,
  ghost: Journey?,
  effects: Effects,
  camera: Camera,
  theme: Theme,
  seconds: F64,
) {
  backdrop.draw(pen, camera, theme, seconds)

  pen.save()
  pen.translate(camera.width / 2.0, camera.height * rail_level)
  pen.scale(camera.scale, camera.scale)
  pen.translate(-camera.x, -camera.y)
  stations.draw(pen, camera, journey, seconds)
  aqueduct.draw(pen, camera, theme, journey.line.track)
  stations.draw_edges(pen, journey)
  if ghost is some(other) { ghost_train.draw(pen, theme, other, journey) }
  rolling_stock.draw(
    pen,
    theme,
    journey,
    journey.train.cars.map(car => effects.lean_of(car.number)),
  )
  stations.mark_wanted_wagon(pen, journey, seconds)
  for mote in effects.motes { draw_mote(pen, mote) }
  for car in journey.train.cars {
    caption = effects.captions.get(car.number) else continue
    (x, y) = rolling_stock.point_on(journey.line.track, car, 0.0, -6.4)
    draw_caption(pen, caption, x, y)
  }

  counts.draw(pen, effects, journey, camera)
  pen.restore()
}

fn draw_mote(pen: Pen, mote: Mote) {
  left = 1.0 - mote.age / mote.life
  pen.global_alpha = if mote.look == :steam { 0.6 * left } else { min(3.0 * left, 1.0) }
  match mote.look {
    :steam => disc(pen, "#fffdf7", mote.x, mote.y, 0.3 + 0.75 * mote.age)
    :wine => disc(pen, figures.wine, mote.x, mote.y, 0.17)
    :spark => disc(pen, "#ffe066", mote.x, mote.y, 0.11)
    :shard => placed(pen, mote.x, mote.y, angle: mote.age * mote.dx * 3.0, () => {
      polygon(pen, figures.clay, [(-0.3, 0.2), (0.0, -0.3), (0.32, 0.15)])
    })
  }
}

fn draw_caption(pen: Pen, caption: Caption, x: F64, y: F64) {
  pen.global_alpha = opacity_at(caption.age)
  lettering(pen, caption.words, caption.color, x, y - 1.8 * caption.age, 1.5, edge: "#fffaf0")
}

// The ghost, which is a see-through outline behind the player's train.
import browser
import math { tau }
import ../rules/car { Car }
import ../rules/journey { Journey }
import ./rolling_stock { body_end, on_rails, point_on }
import ./shapes { Pen, Point, polygon }
import ./theme { Theme }

pub fn draw(pen: Pen, theme: Theme, ghost: Journey, player: Journey) {
  pen.save()
  keep_clear_of_chains(pen, player)
  pen.global_alpha = 0.45
  pen.stroke_style = theme.chain
  pen.line_width = 0.1
  for car in ghost.train.cars {
    on_rails(pen, ghost.line.track, car, () => {
      polygon(pen, "#e8f8ffc0", outline_of(car))
      pen.close_path()
      for x in [-1.25, 1.25] {
        pen.move_to(x + 0.5, -0.5)
        pen.arc(x, -0.5, 0.5, 0, tau)
      }

      pen.stroke()
    })
  }

  pen.restore()
}

// Even from behind, the ghost's lines would make a slack chain hard to pick out.
fn keep_clear_of_chains(pen: Pen, player: Journey) {
  (cars, track) = (player.train.cars, player.line.track)
  pen.begin_path()
  pen.rect(-100, -1_000, F64(track.length()) + 200.0, 2_000)
  for i in 1..cars.size {
    if not cars[i].is_chained { continue }
    ahead = point_on(track, cars[i - 1], -body_end, -0.8)
    behind = point_on(track, cars[i], body_end, -0.8)
    (x, y) = ((ahead.0 + behind.0) / 2.0, (ahead.1 + behind.1) / 2.0)
    pen.move_to(x + 1.0, y)
    pen.arc(x, y, 1.0, 0, tau)
  }

  pen.clip(:evenodd)
}

fn outline_of(car: Car) -> List<Point> {
  top: List<Point> = match car.kind {
    :engine => [
      (-2.0, -4.0), (-1.2, -4.8), (-0.4, -4.0), (-0.4, -3.0), (1.0, -3.0), (0.9, -4.65),
      (1.7, -4.65), (1.6, -3.0), (2.1, -2.6),
    ]
    :senators => [(-body_end, -3.7), (-1.5, -4.25), (1.5, -4.25), (body_end, -3.7)]
    _ if car.is_unloaded => [(-body_end, -1.9), (body_end, -1.9)]
    :marble => [
      (-body_end, -1.9),
      (-0.6, -2.9),
      (-0.7, -4.5),
      (0.7, -4.5),
      (0.6, -2.9),
      (body_end, -1.9),
    ]
    :wine => {
      // The load sinks as its jars break.
      height = 1.9 + 0.15 * F64(car.jars.aboard)
      [(-body_end, -1.9), (-1.7, -height), (1.7, -height), (body_end, -1.9)]
    }
  }

  top + [(body_end, -1.0), (-body_end, -1.0)]
}

// The counts of jars handed over. They float in one row, between the loads and the station's name.
import browser
import ../numerals { roman }
import ../rules/journey { Journey }
import ../rules/units { in_meters }
import ./camera { Camera, rail_y }
import ./effects { Effects, opacity_at }
import ./shapes { Pen, lettering, placed, polygon }

// Plates this far apart fit over wagons whose buffers touch.
const spacing = 4.5
const half_width = 2.15
const half_height = 0.85

const cream = "#fffaf0"
const green = "#1f6b2c"

// One count, with its middle at x and y. `off_by` is how far ahead of that its wagon is.
pub data Plate { wagon: Int, words: Text, x: F64, y: F64, off_by: F64, age: F64 }

// Each is over its own wagon, unless that would put it out of the window or on top of another.
pub fn plates_of(effects: Effects, journey: Journey, camera: Camera) -> List<Plate> {
  var plates = List<Plate>(), foremost = camera.right() - spacing / 2.0
  for car in journey.train.cars {
    count = effects.counts.get(car.number) else continue
    at = in_meters(car.at)
    if count.jars == 0 and not (camera.left() < at < camera.right()) { continue }

    words = if count.jars > 0 { "+{count.jars.with_noun("jar", "jars")}" } else { "Ave!" }
    x = min(at, foremost)
    plates.push(Plate { wagon: car.number, words, x, y: 0.0, off_by: at - x, age: count.age })
    foremost = x - spacing
  }

  var hindmost = camera.left() + spacing / 2.0
  for edit plate in reverse plates {
    x = max(plate.x, hindmost)
    y = rail_y(journey.line.track, x) - 5.2 - 0.45 * plate.age
    plate = Plate { ..plate, x, y, off_by: plate.off_by + plate.x - x }
    hindmost = x + spacing
  }

  plates
}

// Where the counts are that the camera should show, with the largest last. It doesn't leave the
// driver's train for lost wagons.
pub fn places_to_show(effects: Effects, journey: Journey) -> List<F64> {
  var shown = List<(Int, F64)>()
  for car in journey.train.cars {
    if not car.is_chained { break }
    count = effects.counts.get(car.number) else continue
    if count.jars > 0 { shown.push((count.jars, in_meters(car.at))) }
  }

  shown.sorted_by(((jars, _)) => jars).map(((_, place)) => place)
}

pub fn draw(pen: Pen, effects: Effects, journey: Journey, camera: Camera) {
  for plate in plates_of(effects, journey, camera) {
    pen.global_alpha = opacity_at(plate.age)
    placed(pen, plate.x, plate.y, () => {
      pen.fill_style = cream
      pen.stroke_style = green
      pen.line_width = 0.1
      pen.begin_path()
      pen.round_rect(-half_width, -half_height, 2.0 * half_width, 2.0 * half_height, 0.5)
      pen.fill()
      pen.stroke()
      point_to_wagon(pen, plate)
      lettering(pen, plate.words, green, 0.0, -0.1, 1.35, widest: 2.0 * half_width - 0.5)
    })
  }
}

fn point_to_wagon(pen: Pen, plate: Plate) {
  if plate.off_by.abs() < half_width {
    polygon(pen, green, [(-0.4, half_height), (plate.off_by, 1.5), (0.4, half_height)])
  } else {
    sign = if plate.off_by > 0.0 { "{roman(plate.wagon)} →" } else { "← {roman(plate.wagon)}" }
    lettering(pen, sign, green, 0.0, 1.6, 1.2, edge: cream)
  }
}

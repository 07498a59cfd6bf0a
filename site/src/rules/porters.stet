// What a station is handed: the load of the wagon that it wants, made up to a dozen if that's wine.
import ./car { Car }
import ./lines { Station }
import ./train { Train }

const dozen = 12

// The jars that one station gets.
pub type Delivery = Int where 0 <= it <= dozen

// Unloads the wanted wagon, and fetches any jars that it's short of from the spare wagons.
pub fn deliver(edit train: Train, wanted: Int, stations: [Station]) -> Delivery {
  require 0 <= wanted < train.cars.size

  var jars: Delivery = train.cars[wanted].jars.aboard
  train.unload(wanted)
  if train.cars[wanted].kind != :wine { return jars }

  while jars < dozen {
    spare = nearest_spare(train, wanted, stations) else break
    count = min(dozen - jars, train.cars[spare].jars.aboard)
    train.hand_over(spare, count)
    jars += count
  }

  jars
}

// The spare wagon that the porters go to next, if any that they can reach has a jar left.
fn nearest_spare(train: Train, wanted: Int, stations: [Station]) -> Int? {
  require 0 <= wanted < train.cars.size

  givers = train.cars.filter(car => {
    between = train.cars[min(car.number, wanted) + 1..=max(car.number, wanted)]
    car.jars.aboard > 0
      and not stations.any(station => station.wagon == car.number)
      and between.all(other => other.is_chained)
  })

  givers.min_by(car => ((car.number - wanted).abs(), car.number))?.number
}

import ./car { Kind }
import ./computer_driver
import ./helpers { brake, hasty, hold, logged, rough, ruinous, smooth, steam, times, wrecked }
import ./jars { hard_jolt, safe_jolt }
import ./journey { Journey, with_train }
import ./levers { Levers }
import ./lines { Line, Route, line_of }
import ./older_records { tally_without_fetching }
import ./tally { tally_of }
import ./track { Track }
import ./train { with_cars }

// These two go from wagon I backward.
fn given(journey: Journey) -> List<Int> { journey.train.cars[1..].map(car => car.jars.delivered) }

fn aboard(journey: Journey) -> List<Int> { journey.train.cars[1..].map(car => car.jars.aboard) }

fn handed(journey: Journey) -> List<Int> { journey.stops.map(stop => stop.jars) }

test "a whole wagon needs nothing fetched, and a short one is made up from the nearest spare" {
  expect given(logged(:appia, hasty[..2].list()).journey) == [0, 12, 0, 0, 0]

  journey = logged(:appia, hasty).journey
  expect given(journey) == [0, 12, 0, 3, 9] and aboard(journey) == [12, 0, 0, 7, 0]
  expect handed(journey) == [12, 12] and times(journey) == [19_815, 49_700]
  tally = tally_of(journey)
  expect (tally.delivered, tally.broken, tally.aboard) == (24, 5, 19)
  expect given(logged(:appia, smooth).journey) == [0, 12, 0, 1, 11]
}

test "of two spare wagons that are equally near, the one nearer the engine gives" {
  journey = logged(:flaminia, [(steam, 15_500), (Levers {}, 3_500), (brake, 10_485)]).journey
  expect times(journey) == [29_485] and given(journey) == [0, 0, 0, 0, 2, 10, 0, 0, 0]
  expect aboard(journey)[4..7] == [10, 0, 8]
}

test "each spare wagon is emptied before the next, and a wanted one is passed over" {
  journey = logged(:flaminia, rough).journey
  expect times(journey) == [29_550] and given(journey) == [0, 3, 0, 3, 2, 3, 1, 0, 0]
  expect aboard(journey)[..7] == [9, 6, 6, 0, 0, 0, 0]
}

test "once the spare wagons are empty, a station goes short or gets nothing" {
  journey = logged(:appia, ruinous).journey
  expect times(journey) == [24_100, 53_665]
  expect handed(journey) == [4, 0] and given(journey) == [2, 2, 0, 0, 0]
}

test "the porters can't reach past a snapped chain" {
  journey = logged(:augusta, wrecked).journey
  expect times(journey) == [39_220] and not journey.train.cars[10].is_chained
  expect given(journey) == [8, 0, 4, 0, 0, 0, 0, 0, 0, 0, 0, 0]
  expect aboard(journey)[..11] == [4, 12, 0, 0, 0, 0, 0, 0, 0, 3, 4]
}

test "the computer's driver has jars fetched for wine, and none for marble" {
  set_time_limit(120s)
  journey = computer_driver.log_of(line_of(:campana), 300_000).journey
  expect given(journey) == [0, 12, 0, 1, 11, 0, 0, 0, 0, 0] and handed(journey) == [12, 0, 12]
}

test "jars that were fetched can't break afterward" {
  journey = logged(:flaminia, rough + [(steam, 20_000)]).journey
  expect journey.train.cars[1..].map(car => car.jars.broken) == [3, 4, 8, 9, 10, 9, 11, 12, 0]

  // In the game before, two more broke on IV, two on V and one on VII.
  before = tally_without_fetching(journey)
  expect (before.delivered, before.broken, before.aboard) == (3, 71, 22)
}

// The computer's journeys, as they were in the game before jars were fetched.
table earlier_times(route: Route) -> List<Int> {
  :appia    => [35_365, 73_015]
  :latina   => [42_020, 77_565, 114_060]
  :flaminia => [51_205, 108_035, 159_435]
  :campana  => [51_350, 98_770, 141_325]
  :augusta  => [57_095, 102_010, 152_830, 188_175]
}

table earlier_ends(route: Route) -> (Int, Int) {
  :appia    => (372_580_736, 349_592_436)
  :latina   => (561_708_119, 529_520_996)
  :flaminia => (836_314_184, 794_930_125)
  :campana  => (743_606_344, 697_879_927)
  :augusta  => (916_558_423, 861_510_586)
}

test "the train moves, and serves each station, just as it did before jars were fetched" {
  set_time_limit(120s)
  route = each(Route.all)
  journey = computer_driver.log_of(line_of(route), 300_000).journey
  expect times(journey) == earlier_times(route) and ends_of(journey) == earlier_ends(route)
}

test "so does a train whose spare wagons have been emptied" {
  onward = (steam, 20_000)
  expect ends_of(logged(:flaminia, rough + [onward]).journey) == (479_306_956, 431_537_885)
  expect ends_of(logged(:augusta, wrecked + [onward]).journey) == (498_712_522, 31_277_876)
}

fn ends_of(journey: Journey) -> (Int, Int) {
  cars = journey.train.cars
  (cars[0].at, cars[cars.size - 1].at)
}

type Cargo = wine | more_wine | marble | senators
type Wish = spare | also_spare | wanted_here | wanted_later
type Broken = Int where 0 <= it <= 12
type Link = Int where 0 <= it <= 5

// A wagon's chain is snapped if its `link` is 5.
data Drawn { cargo: Cargo, wish: Wish, broken: Broken, link: Link }
type Rake = List<Drawn> where 1 <= it.size <= 12

fn Drawn.kind(self) -> Kind {
  match @cargo {
    :wine | :more_wine => :wine
    :marble => :marble
    :senators => :senators
  }
}

// A standing train, with each wagon that's wanted here at a platform of its own.
fn drawn_up(rake: Rake) -> Journey {
  var stations = List<Station>()
  for i, drawn in rake {
    x = if drawn.wish == :wanted_here { (rake.size + 2 - i) * 5 } else { 200 }
    if drawn.wish is (:wanted_here | :wanted_later) {
      stations.push(Station { name: "", x, wagon: i + 1 })
    }
  }

  track = Track.of([(0, 0.0), (300, 0.0)])
  wagons = rake.map(drawn => drawn.kind())
  journey = Journey(Line { ..line_of(:appia), track, wagons, stations })
  with_train(journey, with_cars(journey.train, journey.train.cars.map(car => {
    drawn = rake.get(car.number - 1) else return car
    jars = car.jars.shaken(safe_jolt + drawn.broken * (hard_jolt - safe_jolt))
    Car { ..car, jars, is_chained: drawn.link != 5 }
  })))
}

// The porters walk outward, and carry one jar at a time. Wagon I is at 0 here.
fn modeled(rake: Rake) -> (List<Int>, List<Int>) {
  var left: List<Int> = rake.map(drawn => if drawn.kind() == :wine { 12 - drawn.broken } else { 0 })
  var deliveries = List<Int>()
  for at, drawn in rake {
    if drawn.wish == :wanted_later { deliveries.push(0) }
    if drawn.wish != :wanted_here { continue }

    var jars = replace(edit left[at], 0), is_open_ahead = true, is_open_behind = true
    for step in 1..rake.size {
      is_open_ahead = is_open_ahead and at - step >= 0 and rake[at - step + 1].link != 5
      is_open_behind = is_open_behind and at + step < rake.size and rake[at + step].link != 5
      for (is_open, other) in [(is_open_ahead, at - step), (is_open_behind, at + step)] {
        if not is_open or rake[other].wish is (:wanted_here | :wanted_later) { continue }
        while drawn.kind() == :wine and jars < 12 and left[other] > 0 {
          (jars, left[other]) = (jars + 1, left[other] - 1)
        }
      }
    }

    deliveries.push(jars)
  }

  (left, deliveries)
}

test "any train's deliveries agree with a model, with several in one tick" (rake: Rake) {
  var journey = drawn_up(rake)
  hold(edit journey, Levers {}, 200)
  expect (aboard(journey), handed(journey)) == modeled(rake)
}

test "a lost wagon is made up from those chained to it, and a station may still go short" {
  spare = Drawn { cargo: :wine, wish: :spare, broken: 0, link: 0 }
  wanted = Drawn { ..spare, wish: :wanted_here, broken: 7, link: 5 }
  var journey = drawn_up([spare, wanted, Drawn { ..spare, broken: 10 }, Drawn { ..spare, link: 5 }])
  hold(edit journey, Levers {}, 200)
  expect aboard(journey) == [12, 0, 0, 12] and handed(journey) == [7]
}

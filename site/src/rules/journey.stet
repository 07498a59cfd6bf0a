// One run of a line, from the first puff of steam to the last delivery.
import ./car { Car }
import ./jars { hard_jolt, safe_jolt }
import ./laws
import ./levers { Levers, Pressure }
import ./lines { Line, Station }
import ./porters {
  Delivery, deliver, delivered_by, has_its_turn, is_made_up, is_spare, only_loads_differ,
}
import ./train { Train }
import ./units { Counter, centimeter, counted, meter, tick_ms, ticks_a_second }

// A wagon is at a platform if its middle is this near to the platform's.
pub const platform_reach = 3 * meter

// The porters can work on a wagon that's no faster than this, and they need it for this long.
pub const walking_pace = 60 * centimeter
pub const unloading_ticks = ticks_a_second

// `served_at` is what the clock read as it was served, and `jars` is how many it was handed.
pub data Stop {
  station: Station,
  ticks_worked: Int = 0,
  served_at: Counter? = none,
  jars: Delivery = 0,
}

pub fn Stop.is_served(self) -> Bool { @ticks_worked >= unloading_ticks }

pub type Journey {
  pub readonly line: Frozen<Line>,
  pub readonly train: Train,
  pub readonly stops: List<Stop>,
  pub readonly pressure: Pressure = Pressure {},
  pub readonly ticks: Counter = 0,
  pub readonly snaps: Counter = 0,
}
  claim every stop in @stops { 1 <= stop.station.wagon < @train.cars.size }
  // It has its line's stations, wagons and buffer stops.
  claim @stops.size == @line.stations.size and @train.cars.size == @line.wagons.size + 1
  claim every i, stop in @stops { stop.station == @line.stations[i] }
  claim every i, kind in @line.wagons { @train.cars[i + 1].kind == kind }
  claim @train.end == @line.track.end()
  // A station is served just when its wagon has been unloaded, and no other wagon ever is.
  claim every i, car in @train.cars {
    car.is_unloaded == any stop in @stops { stop.station.wagon == i and stop.is_served() }
  }
  // Every jar that's delivered has gone to a station that's been served, and none has over 12.
  claim delivered_by(@train.cars) == @stops.sum(stop => stop.jars)
  claim every stop in @stops {
    stop.jars <= if stop.is_served() { 12 } else { 0 }
  }
  // A wagon that a station wants never gives a jar to another.
  claim every i, car in @train.cars {
    car.jars.delivered == 0
      or is_spare(car, @line.stations)
      or any stop in @stops { stop.station.wagon == i and stop.jars >= car.jars.delivered }
  }

pub fn Journey.new(line: Line) -> Journey {
  claim identical(result.line.value, line)
  claim identical(result.train, Train(line.wagons, line.track.end()))
  claim result.ticks == 0 and result.snaps == 0 and result.pressure == Pressure {}
  claim every stop in result.stops { stop.ticks_worked == 0 and stop.served_at is none }

  Journey {
    line: Frozen.of(line),
    train: Train(line.wagons, line.track.end()),
    stops: line.stations.map(station => Stop { station }),
  }
}

pub fn Journey.is_over(self) -> Bool {
  claim result == every stop in @stops { stop.ticks_worked >= unloading_ticks }

  @stops.all(stop => stop.is_served())
}

pub fn Journey.next_stop(self) -> Stop? { @stops.first_where(stop => not stop.is_served()) }

pub fn Journey.ms(self) -> Size { @ticks * tick_ms }

// How far the wagon that a station wants has to go. It's negative if the wagon has overshot.
pub fn Journey.distance_to(self, station: Station) -> Int {
  require 0 <= station.wagon < @train.cars.size

  station.x * meter - @train.cars[station.wagon].at
}

pub fn Journey.tick(edit self, levers: Levers) {
  claim terminates

  spec before = old @train.cars
  claim @train.cars.size == before.size and @stops.size == old @stops.size
  claim identical(@line, old @line)

  claim every i, car in @train.cars { car.jars.loaded == before[i].jars.loaded }

  // The clock stops with the last delivery.
  claim if old @is_over() { identical(self, old self) } else { @ticks == counted(old @ticks, 1) }

  // Until then the levers work the engine, and the train keeps the laws on this line's hills.
  claim if not old @is_over() {
    @pressure == (old @pressure).after_tick(levers)
      and laws.are_kept(old @train, @train.cars, @line.track, @pressure)
  }

  // A jar breaks only on a wagon that has itself just taken a hard jolt.
  claim every i, car in @train.cars {
    car.jars.broken == before[i].jars.broken or car.jolt > safe_jolt
  }

  // A very hard one always breaks a jar, even in the tick in which the wagon is unloaded.
  claim if not old @is_over() {
    every i, car in @train.cars {
      car.jolt < hard_jolt or before[i].jars.aboard == 0 or car.jars.broken > before[i].jars.broken
    }
  }

  // Each chain that snaps is counted, and only once.
  claim @snaps == counted(
    old @snaps,
    before.count(car => car.is_chained and not @train.cars[car.number].is_chained),
  )

  // Jars leave a wagon whole only where it's wanted, and while it's standing at the platform,
  // or as they're fetched in their turn for a station that's just been served.
  claim every i, car in @train.cars {
    car.jars.delivered == before[i].jars.delivered
      or is_wanted_here(car, old @stops)
      or any s, stop in old @stops {
        @stops[s].is_served()
          and not stop.is_served()
          and has_its_turn(@train.cars, @line.stations, stop.station.wagon, i)
      }
  }

  // A station gets its jars as it's served, and never again.
  claim every i, stop in old @stops {
    if @stops[i].is_served() and not stop.is_served() {
      is_made_up(@train.cars, @line.stations, stop.station.wagon, @stops[i].jars)
    } else {
      @stops[i].jars == stop.jars
    }
  }

  // The porters count the ticks for which their wagon has stood there without a break.
  claim every i, stop in old @stops {
    worked = if stands_at(@train.cars[stop.station.wagon], stop.station) {
      stop.ticks_worked + 1
    } else {
      0
    }

    @stops[i].ticks_worked == if stop.is_served() { stop.ticks_worked } else { worked }
  }

  // A station's time is taken as it's served, and never again.
  claim every i, stop in old @stops {
    is_just_served = @stops[i].is_served() and not stop.is_served()
    @stops[i].served_at == if is_just_served { some(@ticks) } else { stop.served_at }
  }

  if @is_over() { return }

  @pressure = @pressure.after_tick(levers)
  next = @train.after_tick(@line.track, @pressure)
  snapped = @train.cars.count(car => car.is_chained and not next.cars[car.number].is_chained)
  @snaps = counted(@snaps, snapped)
  @train = next
  @ticks = counted(@ticks, 1)

  spec moved = @train.cars
  prove every i, car in moved { car.jars.delivered == before[i].jars.delivered }
  prove delivered_by(moved) == delivered_by(before)
  spec waiting = @stops
  for i in 0..@stops.size {
    invariant only_loads_differ(moved, @train.cars)
    invariant delivered_by(@train.cars) == @stops.sum(stop => stop.jars)
    invariant every s, stop in waiting {
      if s < i { is_worked(stop, @stops[s], moved, @ticks) } else { @stops[s] == stop }
    }

    invariant every s, stop in waiting {
      if @stops[s].is_served() and not stop.is_served() {
        is_made_up(@train.cars, @line.stations, stop.station.wagon, @stops[s].jars)
      }
    }

    invariant every n, car in @train.cars {
      car.jars.delivered == moved[n].jars.delivered
        or is_wanted_here(car, waiting)
        or any s, stop in waiting {
          @stops[s].is_served()
            and not stop.is_served()
            and has_its_turn(@train.cars, @line.stations, stop.station.wagon, n)
        }
    }

    work(edit @stops[i], edit @train, @line.stations, @ticks)
  }
}

// `next` is the stop after one tick of the porters' work on these cars.
spec fn is_worked(stop: Stop, next: Stop, cars: [Car], now: Counter) -> Bool {
  require 0 <= stop.station.wagon < cars.size

  if stop.is_served() { return next == stop }
  is_standing = stands_at(cars[stop.station.wagon], stop.station)
  next.station == stop.station
    and next.ticks_worked == (if is_standing { stop.ticks_worked + 1 } else { 0 })
    and if next.is_served() {
      next.served_at == some(now)
    } else {
      next.served_at == stop.served_at and next.jars == stop.jars
    }
}

spec fn is_wanted_here(car: Car, stops: [Stop]) -> Bool {
  any stop in stops {
    stop.station.wagon == car.number and stands_at(car, stop.station)
  }
}

spec fn stands_at(car: Car, station: Station) -> Bool {
  (car.at - station.x * meter).abs() <= platform_reach and car.speed.abs() <= walking_pace
}

// One tick of the porters' work. If the wagon slips away from them, they have to begin again.
fn work(edit stop: Stop, edit train: Train, stations: [Station], now: Counter) {
  require 0 <= stop.station.wagon < train.cars.size

  if stop.is_served() { return }

  wagon = train.cars[stop.station.wagon]
  is_at_platform = (wagon.at - stop.station.x * meter).abs() <= platform_reach
  is_standing = is_at_platform and wagon.speed.abs() <= walking_pace
  stop.ticks_worked = if is_standing { stop.ticks_worked + 1 } else { 0 }
  if stop.is_served() {
    stop.served_at = now
    stop.jars = deliver(edit train, stop.station.wagon, stations)
  }
}

// One run of a line, from the first puff of steam to the last delivery.
import ./jars { hard_jolt, safe_jolt }
import ./laws
import ./levers { Levers, Pressure }
import ./lines { Line, Station }
import ./porters { Stop, delivered_by, is_spare, unloading_ticks }
import ./train { Train }
import ./units { Counter, counted, meter, tick_ms }

pub type Journey {
  pub readonly line: Frozen<Line>,
  pub readonly train: Train,
  pub readonly stops: List<Stop>,
  pub readonly pressure: Pressure = Pressure {},
  pub readonly ticks: Counter = 0,
  pub readonly snaps: Counter = 0,
}
  claim every stop in @stops { 1 <= stop.station.wagon < @train.cars.size }
  // It has its line's stations, wagons and buffer stops.
  claim @stops.size == @line.stations.size and @train.cars.size == @line.wagons.size + 1
  claim every i, stop in @stops { stop.station == @line.stations[i] }
  claim every i, kind in @line.wagons { @train.cars[i + 1].kind == kind }
  claim @train.end == @line.track.end()
  // A station is served just when its wagon has been unloaded, and no other wagon ever is.
  claim every i, car in @train.cars {
    car.is_unloaded == any stop in @stops { stop.station.wagon == i and stop.is_served() }
  }
  // Every jar that's delivered has gone to a station that's been served, and none has over 12.
  claim delivered_by(@train.cars) == @stops.sum(stop => stop.jars)
  claim every stop in @stops {
    stop.jars <= if stop.is_served() { 12 } else { 0 }
  }
  // A wagon that a station wants never gives a jar to another.
  claim every i, car in @train.cars {
    car.jars.delivered == 0
      or is_spare(car, @line.stations)
      or any stop in @stops { stop.station.wagon == i and stop.jars >= car.jars.delivered }
  }

pub fn Journey.new(line: Line) -> Journey {
  claim identical(result.line.value, line)
  claim identical(result.train, Train(line.wagons, line.track.end()))
  claim result.ticks == 0 and result.snaps == 0 and result.pressure == Pressure {}
  claim every stop in result.stops { stop.ticks_worked == 0 and stop.served_at is none }

  Journey {
    line: Frozen.of(line),
    train: Train(line.wagons, line.track.end()),
    stops: line.stations.map(station => Stop { station }),
  }
}

pub fn Journey.is_over(self) -> Bool {
  claim result == every stop in @stops { stop.ticks_worked >= unloading_ticks }

  @stops.all(stop => stop.is_served())
}

pub fn Journey.next_stop(self) -> Stop? { @stops.first_where(stop => not stop.is_served()) }

pub fn Journey.ms(self) -> Size { @ticks * tick_ms }

// How far the wagon that a station wants has to go. It's negative if the wagon has overshot.
pub fn Journey.distance_to(self, station: Station) -> Int {
  require 0 <= station.wagon < @train.cars.size

  station.x * meter - @train.cars[station.wagon].at
}

pub fn Journey.tick(edit self, levers: Levers) {
  claim terminates

  spec before = old @train.cars
  claim @train.cars.size == before.size and @stops.size == old @stops.size
  claim identical(@line, old @line)

  claim every i, car in @train.cars { car.jars.loaded == before[i].jars.loaded }

  // The clock stops with the last delivery.
  claim if old @is_over() { identical(self, old self) } else { @ticks == counted(old @ticks, 1) }

  // Until then the levers work the engine, and the train keeps the laws on this line's hills.
  claim if not old @is_over() {
    @pressure == (old @pressure).after_tick(levers)
      and laws.are_kept(old @train, @train.cars, @line.track, @pressure)
  }

  // A jar breaks only on a wagon that has itself just taken more than a safe jolt.
  claim every i, car in @train.cars {
    car.jars.broken == before[i].jars.broken or car.jolt > safe_jolt
  }

  // A hard jolt always breaks a jar, even in the tick in which the wagon is unloaded.
  claim if not old @is_over() {
    every i, car in @train.cars {
      car.jolt < hard_jolt or before[i].jars.aboard == 0 or car.jars.broken > before[i].jars.broken
    }
  }

  // Each chain that snaps is counted, and only once.
  claim @snaps == counted(
    old @snaps,
    before.count(car => car.is_chained and not @train.cars[car.number].is_chained),
  )

  // The porters work at each station, and jars leave a wagon whole only by their hands.
  claim every i, stop in old @stops { porters.is_worked(stop, @stops[i], @train.cars, @ticks) }
  claim porters.are_made_up(old @stops, @stops, @train.cars, @line.stations)
  claim porters.take_only_in_turn(old @stops, @stops, before, @train.cars, @line.stations)

  if @is_over() { return }

  @ticks = counted(@ticks, 1)
  @pressure = @pressure.after_tick(levers)
  @move_train()
  @serve_stations()
}

// Moves the train on by a tick, and counts the chains that snap.
fn Journey.move_train(edit self) {
  next = @train.after_tick(@line.track, @pressure)
  snapped = @train.cars.count(car => car.is_chained and not next.cars[car.number].is_chained)
  @snaps = counted(@snaps, snapped)

  prove every i, car in next.cars { car.jars.delivered == @train.cars[i].jars.delivered }
  prove delivered_by(next.cars) == delivered_by(@train.cars)
  @train = next
}

// Gives the porters a tick at each station, in the line's order.
fn Journey.serve_stations(edit self) {
  spec waiting = @stops
  spec moved = @train.cars
  for i in 0..@stops.size {
    invariant porters.only_loads_differ(moved, @train.cars)
    invariant delivered_by(@train.cars) == @stops.sum(stop => stop.jars)
    invariant every s, stop in waiting {
      if s < i { porters.is_worked(stop, @stops[s], moved, @ticks) } else { @stops[s] == stop }
    }

    invariant porters.are_made_up(waiting, @stops, @train.cars, @line.stations)
    invariant porters.take_only_in_turn(waiting, @stops, moved, @train.cars, @line.stations)

    porters.work(edit @stops[i], edit @train, @line.stations, @ticks)
  }
}

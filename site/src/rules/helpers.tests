import ./journey { Journey }
import ./levers { Levers }
import ./lines { Line, Route, Station, line_of }
import ./logbook { Logbook }
import ./track { Track }

// Wagons 1, 2 and 3 start at 24.875, 19.9 and 14.925 meters.
pub fn yard(stations: List<Station>) -> Journey {
  Journey(Line {
    name: "Yard",
    about: "",
    track: Track.of([(0, 0.0), (300, 0.0)]),
    wagons: [:wine, :wine, :senators],
    stations,
    par_seconds: 10,
    par_broken: 2,
  })
}

pub fn hold(edit journey: Journey, levers: Levers, ticks: Int) {
  for _ in 0..ticks { journey.tick(levers) }
}

pub const steam = Levers { ahead: true }
pub const reverse_gear = Levers { astern: true }
pub const brake = Levers { brake: true }

// The levers to hold in turn, and for how many milliseconds.
pub type Script = List<(Levers, Int)>

// These two finish the Via Appia a little before the brake is let go.
pub const hasty: Script = [
  (steam, 11_500),
  (brake, 9_500),
  (steam, 7_000),
  (Levers {}, 10_000),
  (brake, 11_750),
]

pub const smooth: Script = [
  (steam, 7_000),
  (Levers {}, 8_000),
  (brake, 7_000),
  (steam, 7_000),
  (Levers {}, 10_000),
  (brake, 11_750),
]

// This rams the buffer stop, and finishes the Via Appia with few jars to deliver.
pub const ruinous: Script = [
  (reverse_gear, 3_000),
  (steam, 11_500),
  (Levers {}, 1_500),
  (brake, 9_000),
  (steam, 7_000),
  (Levers {}, 10_000),
  (brake, 11_750),
]

// On the Via Augusta, this rams the buffer stop and then snaps a chain.
pub const wild: Script = [(reverse_gear, 4_000), (steam, 15_000)]

// This reaches Narnia, on the Via Flaminia, with few jars left. It's served at 29.55 s.
pub const rough: Script = [(steam, 14_500), (Levers {}, 5_000), (brake, 10_250)]

// This reaches Tridentum, on the Via Augusta, with its tail lost. It's served at 39.22 s.
pub const wrecked: Script = [
  (reverse_gear, 4_000),
  (steam, 19_500),
  (Levers {}, 6_500),
  (brake, 9_250),
]

pub fn logged(route: Route, script: Script) -> Logbook {
  var log = Logbook(line_of(route))
  for (levers, ms) in script {
    for _ in 0..ms / 5 { log.tick(levers) }
  }

  log
}

// The milliseconds at which the stations were served, in the line's order.
pub fn times(journey: Journey) -> List<Int> {
  journey.stops.filter_map(stop => stop.served_at).map(tick => tick * 5)
}

import ./journey { Journey }
import ./levers { Levers }
import ./lines { Line, Station }
import ./track { Track }

// Wagons 1, 2 and 3 start at 24.875, 19.9 and 14.925 meters.
pub fn yard(stations: List<Station>) -> Journey {
  Journey(Line {
    name: "Yard",
    about: "",
    track: Track.of([(0, 0.0), (300, 0.0)]),
    wagons: [:wine, :wine, :senators],
    stations,
    par_seconds: 10,
    par_broken: 2,
  })
}

pub fn hold(edit journey: Journey, levers: Levers, ticks: Int) {
  for _ in 0..ticks { journey.tick(levers) }
}

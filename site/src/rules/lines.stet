// The five lines of the railway.
import ./car { Kind }
import ./track { Track }
import ./train { can_form }
import ./units { WholeMeters }

// `x` is the middle of the platform in meters, and `wagon` is the number of the one that it wants.
pub data Station { name: Text, x: WholeMeters, wagon: Int }

pub data Line {
  name: Text,
  about: Text,
  track: Track,
  wagons: List<Kind>,
  stations: List<Station>,
  // A journey earns a wreath for keeping within each of these.
  par_seconds: Int,
  par_broken: Int,
} where can_form(wagons, track.end()) and stations.all(station => 1 <= station.wagon <= wagons.size)

pub type Route = appia | latina | flaminia | campana | augusta

pub fn Route.next(self) -> Route? { Route.all.get(Int(self) + 1) }

expect Route.appia.next() == :latina and Route.augusta.next() is none

pub table line_of(route: Route) -> Line {
  :appia    => appia
  :latina   => latina
  :flaminia => flaminia
  :campana  => campana
  :augusta  => augusta
}

const appia = Line {
  name: "Via Appia",
  about: "Five wagons and two easy hills. Learn to take up the slack.",
  track: Track.of([
    (0, 0.0), (75, 0.0), (120, 2.5), (165, 0.0), (225, 0.0), (270, 3.5), (320, -1.0), (400, -1.0),
  ]),
  wagons: [:wine, :wine, :senators, :wine, :wine],
  stations: [
    Station { name: "Bovillae", x: 190, wagon: 2 },
    Station { name: "Aricia", x: 350, wagon: 5 },
  ],
  par_seconds: 75,
  par_broken: 2,
}

const latina = Line {
  name: "Via Latina",
  about: "Seven wagons in the Alban Hills, with a platform right on a crest.",
  track: Track.of([
    (0, 0.0), (85, 0.0), (125, 3.5), (165, -0.5), (210, 4.0), (240, 4.0), (290, -1.5), (335, 3.0),
    (375, 0.0), (420, 0.0), (460, 3.5), (505, -1.0), (605, -1.0),
  ]),
  wagons: [:wine, :wine, :wine, :wine, :senators, :wine, :wine],
  stations: [
    Station { name: "Tusculum", x: 225, wagon: 4 },
    Station { name: "Anagnia", x: 395, wagon: 1 },
    Station { name: "Casinum", x: 530, wagon: 7 },
  ],
  par_seconds: 115,
  par_broken: 6,
}

const flaminia = Line {
  name: "Via Flaminia",
  about: "Nine wagons over seven humps. The tail is still climbing as the engine falls.",
  track: Track.of([
    (0, 0.0), (95, 0.0), (135, 3.0), (175, 0.0), (215, 3.0), (255, 0.0), (305, 0.0), (345, 3.0),
    (385, 0.5), (430, 4.0), (475, 1.0), (515, 3.5), (555, 0.5), (605, 0.5), (645, 3.5), (690, 0.0),
    (730, 2.5), (770, -0.5), (870, -0.5),
  ]),
  wagons: [:wine, :wine, :wine, :wine, :wine, :wine, :wine, :wine, :senators],
  stations: [
    Station { name: "Narnia", x: 280, wagon: 6 },
    Station { name: "Spoletium", x: 575, wagon: 3 },
    Station { name: "Ariminum", x: 800, wagon: 8 },
  ],
  par_seconds: 160,
  par_broken: 10,
}

const campana = Line {
  name: "Via Campana",
  about: "Down the flank of Vesuvius, with two loads of marble shoving from behind.",
  track: Track.of([
    (0, 12.0), (100, 12.0), (135, 14.5), (195, 7.0), (230, 10.0), (270, 6.0), (320, 6.0),
    (355, 9.0), (415, 1.0), (450, 4.0), (485, 1.0), (530, 1.0), (565, 4.0), (625, -3.5),
    (660, -1.0), (695, -4.0), (790, -4.0),
  ]),
  wagons: [:wine, :wine, :senators, :wine, :wine, :wine, :wine, :wine, :marble, :marble],
  stations: [
    Station { name: "Herculaneum", x: 290, wagon: 5 },
    Station { name: "Oplontis", x: 500, wagon: 10 },
    Station { name: "Pompeii", x: 735, wagon: 2 },
  ],
  par_seconds: 145,
  par_broken: 22,
}

const augusta = Line {
  name: "Via Augusta",
  about: "Twelve wagons across the Alps by night. Hannibal had it easier.",
  track: Track.of([
    (0, 0.0), (110, 0.0), (160, 4.0), (200, 2.0), (255, 6.5), (295, 4.5), (345, 4.5), (400, 9.0),
    (440, 7.0), (495, 11.0), (540, 11.0), (595, 6.0), (635, 8.5), (690, 3.5), (745, 3.5),
    (790, 6.5), (845, 1.0), (950, 1.0),
  ]),
  wagons: [
    :wine, :wine, :wine, :marble, :wine, :wine, :senators, :wine, :wine, :wine, :wine, :wine,
  ],
  stations: [
    Station { name: "Tridentum", x: 315, wagon: 8 },
    Station { name: "Maia", x: 520, wagon: 2 },
    Station { name: "Foetes", x: 710, wagon: 12 },
    Station { name: "Augusta", x: 885, wagon: 7 },
  ],
  par_seconds: 190,
  par_broken: 20,
}

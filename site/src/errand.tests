import ./rules/journey { near_stop }
import ./rules/lines { Route, line_of }

// On the Via Augusta, with Tridentum skipped and wagon II this far short of Maia.
fn near_maia(short: Int, lost: [(Int, Int)]) -> Journey {
  near_stop(Journey(line_of(:augusta)), 1, short, lost)
}

test "a station is at hand within 40 m on either side, unless its wagon is lost" {
  edge = each(40 * meter, -40 * meter)
  expect wanted_stop(near_maia(edge, []))?.station.name == "Maia"
  expect wanted_stop(near_maia(edge + edge.sign(), []))?.station.name == "Tridentum"
  expect wanted_stop(near_maia(edge, [(3, meter)]))?.station.name == "Maia"
  expect wanted_stop(near_maia(edge, [(each(1, 2), meter)]))?.station.name == "Tridentum"
}

test "a snap comes first while it's nearer than the platform, except between the banners" {
  (distance, gap, is_pressing) = each(
    (30 * meter, 30 * meter - 1, true),
    (30 * meter, 30 * meter, false),
    (3 * meter + 1, meter, true),
    (3 * meter, meter, false),
    (41 * meter, 90 * meter, true),
  )

  journey = near_maia(each(1, -1) * distance, [(5, gap), (9, meter / 2)])
  expect pressing_snap(journey) == if is_pressing { some(Snap { wagon: 5, gap }) } else { none }
}

test "no line can have two stations at hand at once" {
  stations = line_of(each(Route.all)).stations
  for i, one in stations {
    for other in stations[i + 1..] {
      // How far the later station's wagon can be ahead of the earlier one's. Chained neighbors are
      // proved to be less than two cars' lengths apart.
      lead = max(one.wagon - other.wagon, 0) * 2 * car_length
      expect (other.x - one.x) * meter > lead + 2 * at_hand_reach
    }
  }
}

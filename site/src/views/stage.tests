import test_tabs
import ../helpers { color_in_scene, open_game }
import ../rules/journey { Journey }
import ../rules/lines { line_of }

with test_tabs

// Wagons I to V start at these places.
const wagons = [34.825, 29.85, 24.875, 19.9, 14.925]

test "the senators' canopy is over wagon III, and the marker is over wagon II" {
  tab = open_game()
  journey = Journey(line_of(:appia))
  expect wagons.map(x => color_in_scene(tab, journey, x, -4.05) == "#6b2377")
    == [false, false, true, false, false]
  expect wagons.map(x => color_in_scene(tab, journey, x, -5.3) == "#a8322a")
    == [false, true, false, false, false]
}

# The Aqueduct Express

Drive a Roman steam train over humpbacked hills. Only the engine has a brake, and the wagons behind
it are loosely chained, so slack runs up and down the train in waves. A bad one smashes wine jars,
topples senators or snaps a chain. There are five lines, from a morning on the Via Appia to a night
in the Alps.

It's a web page that draws on a 2D canvas, written in Stet. Stet's pages are experimental, and this
one has been tried only in Chromium.

    stet run --watch    # serves it at http://127.0.0.1:8080
    stet test           # needs Node 22.15 or later, and Chromium
    stet prove
    stet release        # writes the site to site/dist

## How to play

| Keys | |
|-|-|
| → or D | Steam |
| ↓, S or Space | Brake |
| ← or A | Reverse |
| Esc, R, M, W | Pause, start over, sound, whistle |

The three levers are also buttons, for a mouse or fingers. Pressure builds while a lever is held, so
tap it for a little. Start in short bursts, keep to about 20 km/h, and brake early. Taut chains glow
orange and touching buffers glow blue. Both are safe, and the harm comes in rushing between them.

Each station wants one wagon, which has to stand between its banners for a second. After the last,
a tablet gives the time and each wagon's breakage, and up to three wreaths: for time, for breakage,
and for no toppled senator or snapped chain.

The brief left these open:
- A snapped chain doesn't end the journey. Back onto the lost wagons, and they're hooked on again.
- Stations can be served in any order. A wagon that no station wants keeps its jars aboard.
- The clock starts at the first lever, counts whole seconds, and pauses if you leave the window.
- A line's best journey is kept in the browser. It's the one with the most wreaths, then the least
  breakage, then the least time.
- Hills are drawn twice as steep as they are.

## The rules that it keeps

These are proved for every train and every use of the levers, in site/src/rules. The proofs cover
calls that return, and don't rule out a panic.

- **A chain pulls only when taut, and wagons push only when touching.** A wagon is thrown forward
  only by a taut chain ahead or a touch behind, and back only by the opposite. With none of those,
  it rolls as it would alone. The two buffer stops push as a wagon does.
- **Breakage is charged to the wagon that took the jolt.** A wagon's jars break by its own jolt and
  nothing else, only if that's over the safe limit, and always if it's far over. A wagon that
  touches nothing and has no taut chain takes no jolt.
- **Wagons never change order,** even in a crash or after a chain has snapped, and none passes a
  buffer stop.
- **Jars delivered, broken and aboard always equal jars loaded,** on each wagon and in the totals
  that the tablet is given. The number loaded never changes.
- Only the engine feels the steam or the brake directly.
- Jars are delivered only from a wagon that a station wants, while it's at that platform and no
  faster than a slow walk.
- Of two journeys, the one that's chosen as the best never has fewer wreaths.

These are only tested:
- How large the forces and jolts are, when a train's chain snaps, and when a senator topples.
- That a wagon which stands at its platform does get unloaded, and how the wreaths are awarded.
- That all three wreaths can be won on every line. The computer's driver, who also runs the train
  behind the menu, wins them with the player's levers.
- The page: its keys, pointer and touch, the pause, the saved records, and what it shows. Tests drive
  whole journeys by the keys, and read back the figures, the gauge, the map, the tablet and some of
  the canvas's pixels.

The scenery was checked by eye. The sounds play in tests without an error, but nobody has heard them.

## The code

| In site/src | |
|-|-|
| rules/ | The train and the journey, in whole numbers at 200 ticks a second. It has no vars or views |
| game.stet, controls.stet, commands.stet, records.stet | The page's state, and what changes it |
| advice.stet, happenings.stet, sound.stet | What the player is told, and what they see and hear happen |
| scene/ | The canvas |
| views/ | What lies over the canvas |

It uses Stet's look, icons, dialogs and shortcuts. It leaves these parts:
- **extra/data_table,** since the tablet's wagons are a picture of the train in its order, with
  nothing to sort or search.
- **Toasts,** since news such as a snapped chain has to stay up for just as long as it's true.
- **Tooltips,** since the only two unlabeled buttons have the usual icons for sound and pause.
- **Shortcuts, for the levers alone,** since those keys are held and not just pressed.

# The Aqueduct Express

Drive a Roman steam train over humpbacked hills. Only the engine has a brake, and the wagons behind
it are loosely chained, so slack runs up and down the train in waves. A bad one smashes wine jars,
topples senators or snaps a chain. There are five lines, from a morning on the Via Appia to a night
in the Alps.

It's a web page that draws on a 2D canvas, written in Stet. Stet's pages are experimental, and this
one has been tried only in Chromium.

    stet run --watch    # serves it at http://127.0.0.1:8080
    stet test           # needs Node 22.15 or later, and Chromium. Add --scripts for those in test/
    stet prove
    stet release        # writes the site to site/dist

## How to play

| Keys | |
|-|-|
| → or D | Steam |
| ↓, S or Space | Brake |
| ← or A | Reverse |
| Esc, R, M, W, G | Pause, start over, sound, whistle, ghost |

A, S and D go by their places on a QWERTY keyboard, and a key in one of those places never runs a
shortcut, on any screen. So on Colemak, where the brake's key types R, start over by the button.
R, M, W and G go by the letter that's typed, so they need a keyboard with Latin letters.

A key that went down as a lever does nothing else until it's let go, whatever has the focus and
whatever the page has gone on to. The same goes for a finger on a lever. Away from the levers, a
fresh press of Space works the button that has the focus, as it does during the last station's cheer.

The three levers are also buttons, for a mouse or fingers. Pressure builds while a lever is held, so
tap it for a little. Start in short bursts, keep to about 20 km/h, and brake early. Taut chains glow
orange and touching buffers glow blue. Both are safe, and the harm comes in rushing between them.

A second finger can work the sound and the pause while the first holds a lever. A bare click on a
lever, as a screen reader or voice control sends, holds it for a quarter of a second. On the tablet,
R drives the line again and M switches the sound, unless the key was already held.

The gauge flashes a wagon just when it loses a jar to a jolt or topples a senator, in a journey or a
replay. What the replay's slider skips doesn't flash.

Each station wants one wagon, whose middle has to stand between its banners for a second. After the
last, a tablet gives the time and each wagon's breakage, and up to three wreaths: for time, for
breakage, and for no toppled senator or snapped chain.

The pause and the tablet show whole on a phone, at 390 by 800 or 800 by 390. In a smaller window,
down to 568 by 320 or 320 by 568, their words may scroll, but every button stays whole and in sight.

If the browser won't save something, a notice says so. It stays until it's dismissed or a later save
of that thing works, and comes back at the next failure. It lies over nothing but scenery: it's
beside the map in the cab and the replay, and by the title on the other screens.

The brief left these open:
- A snapped chain doesn't end the journey. Back onto the lost wagons, and they're hooked on again.
- Stations can be served in any order.
- An unserved station is *at hand* when its wagon is still joined to the engine, and within 40 m of
  the platform's middle on either side. The orders, the marker, the gauge's mark and the camera go
  by that station, or else by the first that's unserved. In a narrow window, the camera leaves the
  engine for the wagon once that has less than 18 m to go.
- A snapped chain is announced for as long as it's snapped, with the gap from buffer to buffer to
  the nearest meter. Of several, it's the one nearest the engine. The hint and the camera keep to
  the snap, unless a platform at hand is no farther off than that gap, or has its wagon between the
  banners. With none at hand, the orders still tell of a lost wagon that's being unloaded.
- The clock starts at the first lever, counts whole seconds, and pauses if you leave the window.
- A line's best journey is kept in the browser. It's the one with the most wreaths, then the least
  breakage, then the least time.
- In a crash, when buffers run out of travel, the cars share the blow by weight. It's equal and
  opposite, so the lighter car's speed changes more, and each is charged with its own part. That
  goes for the engine, for lost wagons, and for any number of cars that are jammed together. A
  buffer stop stops a car dead, with any that are jammed against it.
- Jolts over the safe limit add up, so a small one can break a jar that earlier ones have worn.
- Nothing goes faster than 86 km/h.
- The clock and the counts of upsets stop at a trillion, which for the clock's ticks is 158 years.
- Hills are drawn twice as steep as they are.

## A full dozen

As a wine wagon is unloaded, the porters make its station's delivery up to 12 jars from the *spare*
wagons, which are the wine wagons that no station on the line wants. They can't reach past a snapped
chain. They go to the nearest first, by the wagons' numbers, and of two to the one nearer the
engine. They empty one before the next, and take no more than they need. A station that wants marble
or senators gets no jars.

That takes no time, and a spare wagon weighs what it did, so the train moves just as it would
otherwise. Fetched jars count as delivered, and can't break afterward. Each wagon that hands over
jars shows its own count, and there's one cheer for the station.

These were left open:
- A lost wagon that's unloaded is made up from the spare wagons that are still chained to it. Two
  stations that are served in the same tick take their turns in the line's order.
- A count floats just over its wagon's load, below the station's name, for 1.6 s. A wanted wagon
  with no jars to give says "Ave!" there.
- In a narrow window, the camera moves just as far as it takes to show the counts, and keeps to the
  largest if they don't all fit. It doesn't go back for lost wagons. A count whose wagon is out of
  view waits at the window's edge, and points to it.
- A best journey that was kept before jars were fetched may break fewer of them now. Its record
  stays as it was, and it's still the ghost, since it gives the record's figures with none fetched.

## Mishaps, the replay and the ghost

A *harm* is a broken jar, a toppled senator or a snapped chain. It's a *snatch* if the greater force
at that wagon's two couplings is a chain's pull, and a *run-in* if that's a push, if they're equal,
or if the wagon took a crash's blow. A snap is always a snatch, of the wagon behind the chain. Harms
of one cause make one *mishap* while each comes at most 2 s after the last. The map marks it where
its first wagon was, with a triangle for a snatch and a square for a run-in.

Once the clock has started, the pause and the tablet offer **Watch it again**. The replay can be
stopped, slid, and played at a quarter of the speed or four times. Pick a mishap to read its account
and see it from 2 s before. Esc goes back. A replay is cut short at 20 minutes.

The **ghost** is your best journey on the line, which is kept with its record. It's the computer's
driver if there's no record, or that journey is missing, damaged, over 20 minutes long or doesn't
give the record's figures. Each station shows a *split* for 4 s, which says how far ahead of the
ghost you served it, rounded down to a tenth of a second. The tablet compares the finishing times.
G, or the switch in the pause, hides all of that, and is remembered.

Watching and the ghost never change a journey, its clock or a record.

These were left open:
- In a replay, Tab reaches each control, and Shift+Tab the mishaps, which take the orders' place.
  On the slider, ← and → go a second, or a tick with Shift. Sliding doesn't stop a replay that's
  playing, and Play at the end starts it again.
- A mishap's account stays until another is picked. The camera keeps its first wagon in view from
  2 s before it until 2 s after its last harm.
- Mishaps after 20 minutes are still marked and listed. Picking one that's past the replay's end
  gives its account, and leaves the replay at 20:00.
- A journey that only equals the record doesn't replace the ghost. If the browser has no room for a
  new best journey, the notice says so, and the ghost is the computer's driver.
- G works on every screen, even those that have no ghost.
- A split's 4 s are the clock's, so a pause holds it. The tablet cuts the last one short after
  1.5 s, and repeats it if it differs from the finish, as it can with stations served out of order.

## Limits

- A record from before jars were fetched is compared as it was saved. So a slower journey can
  replace it by breaking fewer jars than it says, though today it would break just as few.
- Equalling a record doesn't bring back its ghost. If that journey wasn't kept, only a better one
  gives you a ghost of your own.
- One record that can't be read hides every line's, with no warning. The next journey that's
  finished then counts as its line's best.
- On a phone's side, the orders may hide the train's tail on a steep descent. The gauge still shows
  it.

## The rules that it keeps

These are proved for every train and every use of the levers, on any line of up to 100 km. A *car*
is the engine or a wagon, and a *tick* is the game's step of 5 ms. The proofs about the train cover
`Journey.tick`, which is the only way that the page moves a journey on. site/src/rules/laws.stet
says what a tick has to do to each car, and conservation.stet what a crash must never do.

- **A chain pulls only when taut, and wagons push only when touching.** A wagon is thrown forward
  only by a taut chain ahead or a touch behind, and back only by the opposite. With none of those,
  it rolls as it would alone. The two buffer stops push as a wagon does.
- **Only the engine has a brake.** A wagon moves exactly as the slope, friction and its own two
  couplings send it, up to the top speed, unless it's in a crash. The levers make no difference to
  that in the same tick, unless the first wagon and the engine have crashed.
- **Breakage is charged to the wagon that took the jolt.** A wagon's jolt is exactly the tug of its
  own couplings, plus its part of any blow in a crash. Whatever throws its speed off that of rolling
  alone counts toward the jolt. It's charged with no more than that, give or take friction, unless
  it's in a crash or at top speed. Its jars break by its own jolts and nothing else, only at one
  that's over the safe limit, and always at one that's far over. Its senators topple by its own
  jolts too.
- **A crash's blow is shared by weight.** A car is held back only by what it's jammed against ahead,
  and driven on only by what's jammed against it behind. Unless a buffer stop takes part, the blow
  leaves the cars' total momentum as it was, and no blow adds energy of motion. Both allow for each
  speed to be rounded by 0.4 mm a second.
- **Wagons never change order,** even in a crash or after a chain has snapped, and none passes a
  buffer stop.
- **Jars delivered, broken and aboard always equal jars loaded,** on each wagon and in the totals
  that the tablet is given. The number loaded never changes.
- **No station gets more than 12 jars,** and the stations have just the jars that have left the
  wagons whole. A wine station gets 12 as it's served, unless no spare wagon in reach has a jar
  left. Any other gets none.
- **A wagon that a station wants never gives a jar to another.** A spare wagon gives only as a wine
  station is served, with no snapped chain between, and once every nearer one in reach is empty. Of
  two that are equally near, the one nearer the engine gives first.
- **Fetching jars doesn't change how the train moves.** It changes no wagon's weight, and a tick
  moves a train alike whatever jars it has aboard.
- A chain snaps just when it's taut and pulled past its strength, and each snap is counted once. A
  lost wagon is hooked on just when it touches the car ahead.
- A wagon is unloaded just when it has stood for a second without a break at the platform that
  wants it, no faster than a slow walk. The journey is over when every station has been served.
- A station is found to be at hand just when it's unserved, and its wagon is joined to the engine
  and within 40 m. Of several snaps, the one nearest the engine is found, with its true gap. The
  orders have news just when a chain is snapped. Their words, and whether the snap or the station
  comes first, are only tested.
- Pressure builds only while its lever is held, and falls away once it's let go.
- Each wreath is awarded just when its terms are met. Of two journeys, the best is the one with more
  wreaths, then less breakage, then fewer whole seconds.
- **The mishaps add up** to the journey's broken jars and toppled senators, wagon by wagon, and to
  its snaps, however long it lasts. A mishap has harms of one cause with no lull of over 2 s, and
  the next of that cause comes after such a lull. Each harm is found with the right cause, time and
  place, but that its mishap is given those unchanged is only tested.
- **A replay or a ghost is exactly the journey that was driven,** at every tick of its first 20
  minutes, however that tick is reached. A journey is kept as a *tape* of its levers, which reads
  back as it was written, and drives the same journey again on the same line. That holds for one
  version of the game: a tape from before jars were fetched is driven by today's rules, and may
  break fewer. Keeping the tape and the mishaps makes no difference to the journey.
- A kept tape is accepted as the ghost just when it ends at the line's last delivery and gives the
  record's figures, with jars fetched or without. Working out the figures without, the tape's
  checksum, its storage and falling back on the computer's driver are only tested.
- A station's time is taken as it's served. A split is rounded down to a tenth of a second, and is
  "level" just when it's under a tenth. Which two times it compares, and how long it shows, are only
  tested.
- A key in a lever's place is never looked up among the shortcuts, on any screen. Which places those
  are is only tested.
- **The rules, the frame loop, the drawing and the sounds can't panic,** and a tick always ends.
  Nor can the menu, the tablet, the replay's controls or the cab's instruments and levers panic.

The proofs stop here:
- They take the slope from `Track.downhill`, and share the code's constants, such as the masses and
  a chain's strength. Of the engine's steam and brake, they say which way each acts, and not how
  hard.
- In app.stet, the pause and the shortcut keys, the page's own indexes and sums are proved safe, but
  Stet's widgets may still panic. No proof covers the browser, or running out of memory.
- No proof says what the page shows, or which levers and how many ticks it gives the rules. That
  includes which tick it asks of a replay or a ghost.

These are only tested:
- The slopes, and how large the forces are. Each tick of careful, wild and random driving is checked
  against a model that has its own figures. The jolts that break a jar and topple a senator are
  checked by examples.
- That all three wreaths can be won on every line. The computer's driver, who also runs the train
  behind the menu, wins them with the player's levers.
- That journeys go just as they did before jars were fetched, against times and places that were
  taken from that game. Random trains' deliveries are also checked against a model.
- The counts: their words, where they float and the camera that follows them, and that a station has
  one cheer.
- The page: its keys, pointer and touch, its timekeeping, the pause, the saved records, and what it
  shows. Tests drive whole journeys by the keys, and read back the figures, the gauge, the map, the
  tablet and some of the canvas's pixels.
- That working a lever never starts over or switches the sound. Tests hold the levers' keys into
  each screen, and a script presses Colemak's brake.
- That a failed save is told, and that its notice covers no control and the pause and the tablet
  show their buttons. Those are measured in 19 windows from 568 by 320 and 320 by 568 up.
- Which wagons the gauge flashes, through random driving, watching and starting over. Tests see a
  wagon's first flash, and its later ones were checked by hand.
- That watching and the ghost change no journey, clock or record, and that a best journey is
  replaced only with its record.
- The replay's controls and camera, the mishaps' accounts, and that sliding throws no shards. The
  sounds come from the same list as the shards, but no test listens for them.

That each line has room for its train, and its knots in order, is checked as the page is built. No
rule is left to a check at run time.

The scenery and the colors were checked by eye. The sounds play in tests without an error, but nobody
has heard them.

## The code

| In site/src | |
|-|-|
| rules/ | The train, the journey and its logbook, in whole numbers at 200 ticks a second. It has no vars or views |
| game.stet, replay.stet, ghost.stet, controls.stet, commands.stet, records.stet, saving.stet | The page's state, and what changes it |
| errand.stet, advice.stet, account.stet, splits.stet, happenings.stet, sound.stet | What the player is told, and what they see and hear happen |
| scene/ | The canvas |
| views/ | What lies over the canvas |

Only the levers of a best journey are kept. So choosing a ghost drives its whole journey, to check it
and to get its times. On a desktop that takes about 0.3 s for the Via Augusta, and 1.5 s for 20
minutes of it. Starting over against the same ghost doesn't do it again.

It uses Stet's look, icons, dialogs and shortcuts. It leaves these parts:
- **extra/data_table,** since the tablet's wagons are a picture of the train in its order, with
  nothing to sort or search.
- **Toasts,** since news such as a snapped chain has to stay up for just as long as it's true, and a
  split goes by the journey's clock.
- **Stet's notices, for a failed save,** since those tell only of the first of a run of failures,
  and lie over the levers unless the page draws them.
- **widgets/range_slider,** since the replay's slider has one thumb, and is the browser's own.
- **Tooltips,** since the only unlabeled buttons have the usual icons for sound, pause and play.
- **Shortcuts, for the levers alone,** since those keys are held and not just pressed.

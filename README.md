# The Aqueduct Express

This is a game in which you drive a Roman steam train over humpbacked hills. Only the engine has a
brake, and the wagons behind it are loosely chained, so slack runs up and down the train in waves. A
bad one smashes wine jars, topples senators or snaps a chain. Each station wants one wagon at its
platform, and at the end a tablet records your time and your breakage. There are five lines, from a
morning on the Via Appia to a night in the Alps.

It's a web page that draws on a 2D canvas, written in Stet.

## Run it

You need Stet and Node 22.15 or later, and the tests also need Chromium.

    stet run --watch       # serves the game at http://127.0.0.1:8080
    stet test --scripts    # runs the tests, and the scripts in test/
    stet prove             # proves the claims
    stet release           # writes the site to site/dist

## Drive a first line

Open the page, and choose the Via Appia. The *orders*, at the top, say which wagon is wanted and how
far it has to go. The *gauge*, at the bottom, shows the slack in each chain. Taut chains glow orange
and touching buffers glow blue. Both are safe, and the harm comes in rushing from one to the other.

This drive wins all three wreaths:

| When the clock reads | Do this |
|-|-|
| 0:00 | Hold → for steam. |
| 0:07 | Let go, and roll over the first hill. |
| 0:15 | Hold ↓ to brake. Wagon II stops at Bovillae, and is unloaded. |
| 0:22 | Change to →. |
| 0:29 | Let go. |
| 0:39 | Hold ↓ until wagon V has been unloaded at Aricia. |

The tablet then gives 50 seconds, and reads "24 delivered + 1 broken + 23 aboard = 48 loaded". By
hand you'll be a little early or late, so follow the orders for the last few meters, and reverse
with ← if you overshoot. On the longer lines, start in short bursts, keep to about 20 km/h, and brake
early.

The tests call that drive `smooth`, and this runs it without a browser:

    $ stet eval site/src/rules/helpers.tests 'tally.tally_of(logged(:appia, smooth).journey)'
    tally.tally_of(logged(:appia, smooth).journey) => Tally { ms: 50705, loaded: 48, delivered: 24, broken: 1, aboard: 23, tumbles: 0, snaps: 0 }

## The rules

A *car* is the engine or a wagon, and a *tick* is the game's step of 5 ms.

### The controls

| Keys | What they do | Where they work |
|-|-|-|
| → or D | Steam | While driving |
| ↓, S or Space | Brake | While driving |
| ← or A | Reverse | While driving |
| Esc | Pause, or go back | While driving, in the pause, in a replay and on the tablet |
| R | Start over | While driving, in the pause, in a replay and on the tablet |
| M | Sound on or off | While driving, in the pause, in a replay and on the tablet |
| W | Whistle | While driving, and in the pause |
| G | Ghost on or off | Everywhere, even at the menu and during the last station's cheer |

- Steam, Brake and Reverse are the *levers*. Pressure builds only while its lever is held, and falls
  away once it's let go, so tap a lever for a little.
- The levers are also buttons, for a mouse or fingers. A second finger can work the sound and the
  pause while the first holds a lever. A bare click on a lever, as a screen reader or voice control
  sends, holds it for a quarter of a second.
- A, S and D go by their places on a QWERTY keyboard, and a key in a lever's place never runs a
  shortcut. R, M, W and G go by the letter that's typed, and act only as the key goes down.
- A key or a finger that went down on a lever does nothing else until it's let go, whatever has the
  focus and whatever the page has gone on to. Away from the levers, a fresh press of Space works the
  button that has the focus.

### The train

- **A chain pulls only when taut, and wagons push only when touching.** A wagon is thrown forward
  only by a taut chain ahead or a touch behind, and back only by the opposite. With none of those,
  it rolls as it would alone. The buffer stop at each end of the line pushes as a wagon does.
- **Only the engine has a brake.** Unless it's in a crash, a wagon moves exactly as the slope,
  friction and its own two couplings send it, up to the top speed of 86 km/h. The levers make no
  difference to that in the same tick, unless the first wagon and the engine have crashed.
- **Wagons never change order,** even in a crash or after a chain has snapped, and none passes a
  buffer stop.
- **A crash's blow is shared by weight.** Cars *crash* when their buffers run out of travel. The blow
  is equal and opposite, so the lighter car's speed changes more. That goes for the engine, for lost
  wagons, and for any number of cars that are jammed together. A car is held back only by what it's
  jammed against ahead, and driven on only by what's jammed against it behind. No blow adds energy of
  motion, and only a buffer stop's changes the cars' total momentum. A buffer stop stops a car dead,
  with any that are jammed against it.
- **A chain snaps just when it's taut and pulled past its strength,** and each snap is counted once.
  The journey goes on, and a lost wagon is hooked on again just when it touches the car ahead.

### Breakage

- **Breakage is charged to the wagon that took the jolt.** A wagon's *jolt* is exactly the tug of its
  own couplings, plus its part of any blow in a crash. Whatever throws its speed off that of rolling
  alone counts toward the jolt. It's charged with no more than that, give or take friction, unless
  it's in a crash or at top speed.
- A wagon's jars break, and its senators topple, by its own jolts and nothing else. A jar breaks only
  at a jolt that's over the safe limit, and one always does at a jolt that's far over. The excess
  adds up, so a small jolt can break a jar that earlier ones have worn.
- **Jars delivered, broken and aboard always equal jars loaded,** on each wagon and in the totals
  that the tablet is given. The number loaded never changes.

### Stations

- Each station wants one wagon. That's unloaded just when its middle has stood between the banners
  for a second without a break, no faster than a slow walk. Stations can be served in any order, and
  the journey is over when all have been.
- A station that wants wine gets 12 jars and never more, and one that wants marble or senators gets
  none. If the wagon has fewer than 12, the porters *fetch* the rest from the *spare* wagons, which
  are the wine wagons that no station on the line wants. A wagon that a station wants never gives a
  jar to another. The station goes short only if no spare wagon in reach has a jar left.
- The porters can't reach past a snapped chain, so a lost wagon is made up from those that are still
  chained to it. They go to the nearest first, by the wagons' numbers, and of two to the one nearer
  the engine. They empty one before the next, and take no more than they need.
- Fetching takes no time and changes no wagon's weight, so it makes no difference to how the train
  moves. The stations have just the jars that have left the wagons whole. Those count as delivered,
  and can't break afterward.
- Two stations that are served in the same tick take their turns in the line's order.

### The clock, the wreaths and the records

- The clock starts at the first lever, and counts whole seconds. Once it has started, leaving the
  window pauses the game.
- After the last station, the porters cheer for 1.5 s. The tablet then gives the time, each wagon's
  breakage and up to three wreaths. They're for keeping within the line's time, for keeping within
  its breakage, and for having no *upset*, which is a toppled senator or a snapped chain.
- A line's *best journey* is the one with the most wreaths, then the least breakage, then the fewest
  whole seconds. The browser keeps its figures, as the line's *record*, and its levers, as a *tape*.
  A journey that only equals the record replaces neither.
- If the browser won't save something, a notice says so. It stays until it's dismissed or a later
  save of that thing works, and comes back at the next failure.

### The orders, the gauge and the camera

- An unserved station is *at hand* when its wagon is still joined to the engine, and within 40 m of
  the platform's middle on either side. The orders, the marker, the gauge's mark and the camera go by
  that station, or else by the first that's unserved. With none at hand, the orders still tell of a
  lost wagon that's being unloaded.
- A snapped chain is announced for as long as it's snapped, with the gap from buffer to buffer to the
  nearest meter. Of several, it's the one nearest the engine. The hint and the camera keep to the
  snap, unless a platform at hand is no farther off than that gap, or has its wagon between the
  banners.
- The gauge flashes a wagon just when it loses a jar to a jolt or topples a senator, in a journey or
  a replay.
- A station has one cheer, and each wagon that hands over jars shows its own *count* of them. That
  floats just over its load, below the station's name, for 1.6 s. A wanted wagon with no jars to give
  says "Ave!" there. A count whose wagon is out of view waits at the window's edge, and points to it.
- In a narrow window, the camera leaves the engine for the wanted wagon once that has less than 18 m
  to go. It moves just as far as it takes to show the counts, and keeps to the largest if they don't
  all fit. It doesn't go back for a lost wagon's count.
- Hills are drawn twice as steep as they are.

### Mishaps and the replay

- A *harm* is a broken jar, a toppled senator or a snapped chain. It's a *snatch* if the greater
  force at that wagon's two couplings is a chain's pull. It's a *run-in* if that's a push, if they're
  equal, or if the wagon took a crash's blow. A snap is always a snatch, of the wagon behind the
  chain.
- Harms of one cause make one *mishap* while each comes at most 2 s after the last. The map marks it
  where its first wagon was, with a triangle for a snatch and a square for a run-in.
- Once the clock has started, the pause and the tablet offer **Watch it again**. That replays exactly
  the journey that was driven, and never changes it, its clock or a record.
- The replay can be stopped, slid, and played at a quarter of the speed or four times. Sliding
  doesn't stop one that's playing, and what it skips is neither seen, heard nor flashed. Play at the
  end starts it again.
- The mishaps take the orders' place. Pick one to see it from 2 s before, and to read its account,
  which stays until another is picked. The camera keeps its first wagon in view until 2 s after its
  last harm.
- Tab reaches each control, and Shift+Tab the mishaps. On the slider, ← and → go a second, or a tick
  with Shift.
- A replay is cut short at 20 minutes. Later mishaps are still marked and listed, and picking one
  that's past the end gives its account and leaves the replay at 20:00.

### The ghost

- The *ghost* is your best journey on the line, driven again beside you. It never changes your
  journey, its clock or a record.
- It's the computer's driver instead if there's no record, or if the tape is missing, damaged, over
  20 minutes long or doesn't give the record's figures. A tape is missing if the browser had no room
  for it.
- An older version of the game had no fetching, so a journey that it saved may break fewer jars
  today. Its tape is still the ghost if it gives the record's figures with nothing fetched.
- Each station shows a *split*, which says how far ahead of the ghost you served it, rounded down to
  a tenth of a second. It shows for 4 s of the clock, so a pause holds it.
- The tablet compares the finishing times. It cuts the last split short, and repeats it if it differs
  from the finish, as it can with stations served out of order.
- G, or the switch in the pause, hides all of that, and the choice is remembered.

### Small windows

- The pause and the tablet show whole on a phone, at 390 by 800 or 800 by 390. In a smaller window,
  down to 568 by 320 or 320 by 568, their words may scroll, but every button stays whole and in
  sight.
- The notice of a failed save lies over nothing but scenery. It's beside the map while you drive or
  watch, and by the title on the other screens.

## Limits

- Stet's pages are experimental, and this one has been tried only in Chromium.
- R, M, W and G need a keyboard with Latin letters. On Colemak the brake's key types R, so start over
  by the button.
- During the last station's cheer, a fresh press of Space works a focused Sound button.
- A double tap on the pause's "Watch it again" can move the slider.
- A split can cover a count in a low window, such as 640 by 500. So can a mishap's long account, by
  touch at 800 by 390.
- By touch at 568 by 320, the replay's levers are clipped.
- Turning a phone while a replay is stopped can lose the mishap's wagon from view.
- On a phone's side, the orders may hide the train's tail on a steep descent. The gauge still shows
  it.
- A record from the older version is compared as it was saved. So a slower journey can replace it by
  breaking fewer jars than it says, though today it would break just as few.
- If a record's tape wasn't kept, only a better journey gives you a ghost of your own.
- One record that can't be read hides every line's, with no warning. The next journey that's finished
  then counts as its line's best.
- The clock and the counts of upsets stop at a trillion, which for the clock's ticks is 158 years.

## What is proved

The proofs hold for every train and every use of the levers, on any line of up to 100 km. Those about
the train cover `Journey.tick`, which is the only way that the page moves a journey on.
site/src/rules/laws.stet says what a tick has to do to each car, and conservation.stet what a crash
must never do.

- **The rules under "The train" and "Breakage" are proved.** Those about energy and momentum allow for
  each speed to be rounded by 0.4 mm a second. That a buffer stop stops a car dead is only tested.
- **The rules under "Stations" are proved,** but for the order of two that are served in one tick.
- Pressure is proved to build and fall with its lever, and a key in a lever's place is never looked
  up among the shortcuts, on any screen. Which places those are is only tested.
- Each wreath is awarded just when its terms are met, and the better of two journeys is chosen by the
  rule above.
- The station at hand is found by its rule, and so is the snap nearest the engine, with its true gap.
  The orders have news just when a chain is snapped. Their words, and whether the snap or the station
  comes first, are only tested.
- **The mishaps add up** to the journey's broken jars and toppled senators, wagon by wagon, and to its
  snaps, however long it lasts. They're grouped by their rule. Each harm is found with the right
  cause, time and place, but that its mishap is given those unchanged is only tested.
- **A replay or a ghost is exactly the journey that was driven,** at every tick of its first 20
  minutes, however that tick is reached. A tape reads back as it was written, and drives the same
  journey again on the same line, in the same version of the game. Keeping the tape and the mishaps
  makes no difference to the journey.
- A tape is accepted as the ghost just when it ends at the line's last delivery and gives the record's
  figures, with fetching or without. Working out the figures without, the tape's checksum, its
  storage and falling back on the computer's driver are only tested.
- A station's time is taken as it's served. A split is rounded down, and is "level" just when it's
  under a tenth of a second. Which two times it compares, and how long it shows, are only tested.
- **The rules, the frame loop, the drawing and the sounds can't panic,** and a tick always ends. Nor
  can the menu, the tablet, the replay's controls or the instruments and levers panic.

That each line has room for its train, and its knots in order, is checked as the page is built. No
rule is left to a check at run time.

The proofs stop here:
- They take the slope from `Track.downhill`, and share the code's constants, such as the masses and a
  chain's strength. Of the engine's steam and brake, they say which way each acts, and not how hard.
- In app.stet, the pause and the shortcut keys, the page's own indexes and sums are proved safe, but
  Stet's widgets may still panic. No proof covers the browser, or running out of memory.
- No proof says what the page shows, or which levers and how many ticks it gives the rules. That
  includes which tick it asks of a replay or a ghost.

## What is only tested

- The slopes and the sizes of the forces are checked against a model that has its own figures, at
  each tick of careful, wild and random driving. The jolts that break a jar and topple a senator are
  checked by examples.
- All three wreaths can be won on every line. The computer's driver, who also runs the train behind
  the menu, wins them with the player's levers.
- Random trains' deliveries are checked against a model, with several in one tick.
- The older version's tapes still drive the same way. That's checked against times and places that
  were taken from it.
- Tests drive whole journeys by the keys, and read back the figures, the gauge, the map, the tablet
  and some of the canvas's pixels. They also cover the pointer and touch, the timekeeping, the pause
  and the saved records.
- Working a lever never starts over or switches the sound. Tests hold the levers' keys into each
  screen, and a script presses Colemak's brake.
- Tests check the counts' words, where they float and the camera that follows them, and that a
  station has one cheer.
- A failed save is told, its notice covers no control, and the pause and the tablet show their
  buttons. Those are measured in 19 windows, from 568 by 320 and 320 by 568 up.
- The gauge's flashes are checked through random driving, watching and starting over. Tests see a
  wagon's first flash, and its later ones were checked by hand.
- Watching and the ghost change no journey, clock or record, and a tape is replaced only with its
  record.
- Tests check the replay's controls and camera, the mishaps' accounts, and that sliding throws no
  shards. The sounds come from the same list as the shards, but no test listens for them.

The scenery and the colors were checked by eye. The sounds play in tests without an error, but nobody
has heard them.

## The code

| In site/src | What it has |
|-|-|
| rules/ | The train, the journey and its logbook, in whole numbers. It has no vars or views |
| game.stet, replay.stet, ghost.stet, ticker.stet | The journey that's under way, its replay, its ghost and their time |
| screen.stet, shown.stet | Which screen is up, and which journey the canvas and the instruments show |
| keys.stet, presses.stet, controls.stet | What each key does, what a mouse or a finger does, and which levers are held |
| records.stet, saving.stet | What the browser keeps, and what it wouldn't |
| errand.stet, advice.stet, account.stet, splits.stet, happenings.stet, sound.stet | What the player is told, and what they see and hear happen |
| scene/ | The canvas |
| views/ | What lies over the canvas, with each view's styles beside it |

The tests share the helpers in the three files named helpers.tests. The spec functions, and the
tests' models and cameras, repeat the code on purpose, so don't merge them with what they check.

Only the levers of a best journey are kept. So choosing a ghost drives its whole journey, to check it
and to get its times. On a desktop that takes about 0.3 s for the Via Augusta, and 1.5 s for 20
minutes of it. Starting over against the same ghost doesn't do it again.

The page uses Stet's look, icons, dialogs and shortcuts. It leaves out these parts:
- **extra/data_table** doesn't fit, since the tablet's wagons are a picture of the train in its
  order, with nothing to sort or search.
- **Toasts** go by a timer, but news such as a snapped chain has to stay up for just as long
  as it's true, and a split goes by the journey's clock.
- **Stet's notices of a failed save** tell only of the first of a run of failures, and lie over the
  levers unless the page draws them.
- **widgets/range_slider** has two thumbs, so the replay's slider is the browser's own.
- **Tooltips** aren't needed, since the only unlabeled buttons have the usual icons for sound, pause
  and play.
- **Shortcuts** aren't used for the levers, since those keys are held and not just pressed.

# Reviews

## 2027-01-09, of 080f74f

I found four small bugs, all in what the page shows or how it takes keys. I found none in the
train's rules, the jars' sums or the replay's figures.

I drove the built page in Chromium, by real key, mouse and touch events, and stepped its frames by
hand. I tried:
- The ticket's cases 1, 2, 3, 5 and 6 in part, and the counts in ten windows from 320 by 568 to
  1366 by 640.
- Random driving on every line, once for 21 minutes. On each, 40 jumps of the slider showed just
  what had been on the page at that moment, and the mishaps' accounts added up to the broken jars.
- The keys with the focus on the slider, a button or nothing, a double click on Pause, a second
  finger, and pausing with a lever held.
- Full storage, a record from before jars were fetched, and turning a phone during a replay.

I didn't listen to the sounds, or try another browser.

*Hasty* is the ticket's journey on the Via Appia: Steam 11.5 s, Brake 9.5 s, Steam 7 s, nothing for
10 s, then Brake to the end.

### Bugs

**1. Braking with Space at the last station switches the sound.**
- Input: start the Via Appia, and turn the sound off by clicking its button. Drive Hasty by the keys,
  with Space for the last Brake. Keep it down, so that it repeats, until a moment after "Every
  station is served" shows, and let go before the tablet comes.
- Right: the sound stays off. Space went down as the brake, and the player never asked for sound.
- Seen: the sound comes on as Space is let go, and that's saved. If it was turned off with M, it
  stays off.

**2. After a replay, the next journey's gauge flashes false harm, and misses a real one.**
- Input: drive Hasty. On the tablet, click "Watch it again", "Back" and "Drive it again". Then drive
  Hasty again.
- Right: the gauge flashes a wagon just when that wagon loses a jar or topples a senator, since
  breakage is charged to the wagon that took the jolt.
- Seen: III, IV and V flash pink at 0:00, before any lever is touched, with nothing broken. At 0:13
  a senator topples on III, and III doesn't flash.

**3. In a low window, the split still covers a count.**
- Input: with no records, drive the ticket's case 6 at 640 by 500, 667 by 300 or 568 by 320. Or
  drive Hasty as far as Bovillae at 1280 by 590, which is a small laptop's window.
- Right: each count can be read. The ticket asks for it to be moved from under the split.
- Seen: "+4 jars" is hidden by the split at 640 by 500, "+8 jars" at 667 by 300, and both at 568 by
  320. At 1280 by 590, the split covers the top of the word in "+12 jars". The counts were clear at
  390 by 800, 800 by 390 and 1366 by 640.

**4. Turning the phone while a replay is stopped loses the mishap's wagon.**
- Input: at 800 by 390, on the Via Augusta, hold Reverse for 4 s and Steam for 15 s. Pause, watch it
  again, and pick "Run-in at 0:05". Stop it 2.1 s later, as XII's jars break, and turn to 390 by 800.
- Right: XII is in view. The README says that the camera keeps a picked mishap's first wagon in view
  from 2 s before it until 2 s after.
- Seen: the canvas shows II to IX, and stays there while the replay is stopped. XI and XII, whose
  jars are breaking, are out of view.

### For the owner to decide

The README's rules allow both of these, but each can cost a player their ghost.

- **Should a worse journey be able to replace a best one from before jars were fetched?** On the Via
  Appia, the old game kept Steam 20.5 s, Brake 15 s, Steam 10 s, Reverse 14.75 s, then Brake, as one
  wreath, 1:08 and 40 broken. That journey breaks 36 today. I held Brake for 3 s, waited 2 s, and
  drove the same: one wreath, 1:13 and 36 broken. The tablet said "Your best on this line. Against
  the ghost: 5.0 s behind.", and the quicker journey and its record were overwritten.
- **Should a journey that equals the record become the ghost, if the record has none?** With Hasty
  kept and the storage full, I drove the ticket's Smooth. Its record was saved but its journey
  wasn't, and the ghost became the computer's driver. With room again, I drove Smooth once more. The
  tablet said "Your best on this line.", but the ghost stayed the computer's driver. So a player who
  can't beat their record never gets a ghost of their own back.

## 2027-01-09, a second review, of 38012f6

I found four more small bugs, all in how the page lies on a touch screen. I found none in the
train's rules, the jars' sums or the ghost. The code is as the review above found it, so its four
bugs still stand.

I drove the built page in Chromium, mostly stepping its frames by hand. *By touch* means Chromium's
emulation of a phone, in which the buttons are taller than for a mouse. I tried:
- Every line by the computer's driver's levers, with the stations in order and in reverse order, by
  touch at 800 by 390 and 390 by 800. Each tablet fitted and added up, and no count was covered.
- The menu, the cab, the pause and the replay by touch, in 22 windows from 568 by 260 to 3440 by
  1440. Double clicks and double taps on "Watch it again" and "Back".
- Blocked and full storage, unreadable records, and two tabs that each finish the same line.
- Crashing into both buffer stops, and backing onto lost wagons.
- Hasty at 10, 60, 144 and 360 frames a second, which gave the same time and jars. A frame cost no
  more after 19 minutes of tapping the levers.
- Counting the sounds that are started. There's one cheer for each station, in a replay too, and no
  sound at the menu, while muted or for what the slider skips.
- 27,000 random steps of keys, clicks, two-finger touches and waits. None gave an error, a stuck
  lever or a frozen replay.
- The key events of Colemak, Russian and Greek keyboards.

I didn't listen to the sounds, or try a real phone, a screen reader or another browser.

### Bugs

**5. When saving fails, the notice covers the levers.**
- Input: block the site's data in the browser, or fill its storage. By touch at 390 by 800, start
  the Via Appia, tap the sound's button, and hold Brake. With the data blocked, finishing Hasty and
  tapping "Drive it again" does it too.
- Right: the player is told, and can still drive. The levers are a phone's only controls.
- Seen: "Your changes couldn't be saved on this device." lies over all three levers, and holding
  Brake or Steam does nothing. At 800 by 390 it covers all of Brake, and part of the other two. It
  was still there after 20 s, and goes when "Dismiss" is tapped.

**6. In a replay on a phone's side, a long account covers the counts.**
- Input: by touch at 800 by 390, drive the ticket's case 5 until Narnia is served. Pause, watch it
  again, pick "Run-in at 0:21", and let it play to 0:29.
- Right: each count can be read. The ticket names this window.
- Seen: the account takes two lines, and cuts the top off all five counts. They float up behind it,
  and over half of each is hidden after 1.2 s. With a mouse, at the same size, they're clear.

**7. The pause doesn't fit a phone on its side.**
- Input: by touch at 800 by 390, hold Steam for a second, and pause.
- Right: it shows whole. The replay's ticket (`git show aed3d41:TICKET.md`) says that everything
  fits at 800 by 390.
- Seen: it has 22 pixels to scroll. The frame's groove runs through all five buttons, and their
  bottoms are cut off. With a mouse it fits. At 844 by 340 and 667 by 331, as on a phone with the
  browser's bar showing, no button is in sight until the pause is scrolled.

**8. A double tap on "Watch it again" skips part of the replay.**
- Input: by touch at 800 by 390, on the Via Appia, hold Steam for 11 s and pause. Tap the middle of
  "Watch it again" twice, 0.1 s or 0.2 s apart.
- Right: it plays from the start, as that ticket says, and as it does after a double click there
  with a mouse.
- Seen: the second tap moves the slider, and the replay plays from 0:05.

### For the owner to decide

- **Should a lever's key ever throw a journey away?** On Colemak, the brake's key, in the place of
  QWERTY's S, types R. While driving it brakes, so no key starts over. In the pause or the replay,
  the same key starts over at once, and the paused journey is lost. On a Russian keyboard, the keys
  in the places of R, M and G do nothing.
- **Should one unreadable record cost the others, with no warning?** I stored a good record for the
  Via Appia beside one with 4 wreaths for the Via Latina. The menu said "Not yet driven" for every
  line. Hasty then became "Your best on this line.", and overwrote the three-wreath journey. The old
  records' text is kept under `records.unread`, but the page never offers it back. I found no way
  for the game itself to write such a record.
- **Should the orders hide the train's tail on a phone's side?** At 800 by 390, going down the Via
  Campana's three steep hills as the computer's driver does, the last wagons pass behind the orders
  for about 4 s each time. At 1:13 that hides IX and X, and the marker over X, which is the wanted
  wagon. The gauge still shows them.

# Reviews

## 2027-01-09, at 990b0a0

**Tried,** in Chromium with the software GPU. Four random sessions of 70 steps, in the first village
and a full one, drew lanes, rubbed out, undid, nailed up, pinned, took down, reloaded and went back
to the best. The tally and 132 signs' cards all matched a separate model, and no proved rule broke.
Also tried, and fine: seven Undos waiting at once, a village whose longest way is 619 steps, double
clicks, and the keys after the focused button goes. The rest came from tabs that were opened, hidden
and closed, a save that was cut short, and six sizes of window.

### Bugs, worst first

**1. After a second tab has been open, the tab that's left can stop saving, and its work is lost.**

- Input: in the first village, open the office's sign for 20 houses and press "Turn it away", so that
  the village is kept. Switch the apprentice back on. Open a second tab, which hides the first, and
  close it three seconds later. In the first, press Hurry and watch for 75 seconds. The tally says
  132 of 351 houses, and 332 delivered. Reload.
- Right: 132 houses and 332 delivered, as when the second tab was never open. README.md says that the
  browser keeps a village's lanes and boards from when the player first changes it, and that two tabs
  don't undo each other's work. Its exception is only about which tab's tally is kept.
- Seen: 50 of 351, and 32 delivered. The lanes to 82 houses, and every board that was earned or
  nailed up meanwhile, are gone, with no warning and no Undo.
- It needs no reload. Open another tab instead, or leave the second one open and switch back to it.
  The first tab, though it's still open, drops to 50 houses, and its apprentice is switched off.
- It can also hit the newer tab. With two windows side by side, open the second, close the first
  three seconds later, and watch as above. A reload takes 133 houses back to 50, and 332 delivered
  back to 36. README.md says that the tally of the tab that was last opened is kept.

**2. On a small phone, "Inkiest sign" puts the sign behind its own card.**

- Input: open the first village at 390x664, press "Inkiest sign", and wait three seconds.
- Right: the sign is in the part of the map that shows, since the button is there to find it.
- Seen: the sign is brought to y = 332, and the card starts at y = 315. The card hides the sign, its
  ring and its red blot, and the two signs that peep over the edge are other ones. In a full village
  it's the same there and at 360x640. At 667x375 and 1280x720 the sign shows.

**3. Undo can pin a notice to a sign that never had it.** This one is slight, and was seen by calling
`World` from a test.

- Input: in `planned.joined_village()`, turn away the costliest envelope (black door, hen, maple) at
  the sign from spot 356 to 305. Rub out that branch, draw a lane from 408 to 305, and press Undo.
- Right: the notice's sign hasn't come back, so its board stays spare. README.md says that a notice
  stays until its sign goes, and that a board whose sign is still missing waits.
- Seen: the notice goes up on the new sign at 408, which is another fork, and uses a board.

### Known gaps that could hurt a player, for the owner to decide

README.md allows each of these, or doesn't speak of it.

- **An edit in an old tab takes back boards that were earned.** Pin a notice and pause. Let a second
  tab run until it has 559 delivered and 28 spare boards, and then pin another notice in the first.
  Both tabs now have 32 delivered and 6 spare.
- **Someone who only watches loses everything on a reload,** until the first star. After 75 seconds
  in a hurry, 132 houses and 323 delivered went back to 50 and 32.
- **If two tabs save at once, an edit can vanish.** A running tab saves whenever a letter sets out or
  comes in. When such a save was made to land just after "Turn it away" in the other tab, the notice
  went without a word. How often that happens with two real windows wasn't measured.
- **Undo drops notices without a word if boards are short.** Pin eight on one sign, rub out its
  branch, nail up a board elsewhere and press Undo. Seven come back.
- **A save that can't be read opens as the first village,** with nothing said. Its text is kept under
  `village.unread`, but the page offers no way back to it.

## 2027-01-09, a second look, at bddeb95

**Tried,** in Chromium with the software GPU, where the review above didn't look.

- Four random sessions of 700 steps mixed keys, the mouse, up to three fingers, canceled touches,
  dialogs and resizing. Nothing panicked, and 39 reloads each kept the average, the houses on lanes,
  the stars and the best.
- These were fine too: a frozen tab, full storage, a lost GPU, dark mode, a drag that ends over a
  card or under How to play, and two minutes of a full village in a hurry, for memory and script time.
- Through tests: 150 new villages, in which no two houses were alike and each had a way to it, and
  four hours of the apprentice in three villages, which earned two stars in each.
- The bugs came from the Back button, 14 sizes of window, clicks at seven zooms, and pulling the pen
  to every house from every spot near it.

No proved rule was seen to break, and no wrong figure was seen. The bugs above are still open.

### Bugs, worst first

**4. The Back button can stop a tab from saving, and its work is lost.** This looks like bug 1, but
it needs no second tab, so try it on any cure for that.

- Input: in the first village, press "Inkiest sign" and "Turn it away", so that the village is kept.
  In the same tab, go to another page, and then open the game's address again. Four seconds later, go
  back two pages, to the first visit. Switch the apprentice on, press Hurry and watch for a minute.
  The tally says 125 of 351 houses, and 430 delivered. Reload.
- Right: 125 houses and about 430 delivered, as README.md says that the browser keeps the village.
  That's what happens if the player just goes to the other page and back.
- Seen: 50 of 351, and 39 delivered, with no warning.

**5. On a small phone that's held sideways, the cards hide the map.**

- Input: open the first village at 640x360.
- Right: the village shows, with room to play, as it does at 667x331 and 641x400. The ticket asks
  that a sign's card leave room to play on a phone.
- Seen: the tally covers y = 8 to 158 and the letter's card 137 to 288, both from side to side. The
  map only shows round the edges and beside the toolbar, and the card covers "Apprentice at work".
  With a sign's card open, the strip of map between the two is 66 pixels high. The two overlap at
  568x320 and 640x304 too, where a sign's card leaves 43 and 33 pixels.

**6. Close up, a click on a sign's point, board or notice misses the sign.** This one is slight.

- Input: in the first village at 1280x800, pause and open the office's sign for 20 houses. Press
  "Turn it away", nail up door and animal, and press "Zoom in" twice. Click the crossed-out envelope
  at (568, 563), the red board at (662, 600), or the arm itself near its point, at (612, 620).
- Right: the sign's card, since each is part of the sign. At the opening zoom, its point and its
  notice count as the sign.
- Seen: each click chooses nothing, and closes the card. At the closest zoom, the point and the
  notice's place miss on all 223 signs of a full village.

**7. A drag from a lane onto a house can draw nothing.** This one is slight, and rare.

- Input: in the first village, bring a lane from the north to spot 180, just behind the house with
  the black door, rabbit and maple. Drag from its end onto that house.
- Right: the lane goes round to the gate, as it does for nearly every other house. The page says
  "Drag from a lane to reach the houses in pencil".
- Seen: the pen stays where it is, and the house has no lane. In a test, 34 of 24,052 straight pulls
  stopped short, at six of the 351 houses.

### More gaps that could hurt a player, for the owner to decide

- **From far away, a swipe to move the map usually draws lanes, and drawing has no Undo.** In a full
  village at 390x800, zoomed out until some 60% of its width shows, 73% of the land counts
  as a lane. Three of four swipes left new lanes, and one of those replaced the best plan.
- **Rubbing out a small branch strips the sign across the fork.** In `planned.joined_village()`, rub
  out the one house's lane at spot 595, and draw it again by hand. The four boards and notices on the
  sign for 130 houses at 647 are spare again, and the average goes from 145.8 to 167.6. The toast's
  words only count the houses that were cut off. This was seen by calling `World` from a test.
- **"Start a new village" doesn't say that the stars and the best plan go.** It only warns that "Its
  lanes will be gone for good", and its button is under "stars are never lost" in How to play.
  Nothing of the old village is kept.

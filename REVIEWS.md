# Reviews

## 2027-01-09, at 990b0a0

**Tried,** in Chromium with the software GPU. Four random sessions of 70 steps, in the first village
and a full one, drew lanes, rubbed out, undid, nailed up, pinned, took down, reloaded and went back
to the best. The tally and 132 signs' cards all matched a separate model, and no proved rule broke.
Also tried, and fine: seven Undos waiting at once, a village whose longest way is 619 steps, double
clicks, and the keys after the focused button goes. The rest came from tabs that were opened, hidden
and closed, a save that was cut short, and six sizes of window.

### Bugs, worst first

**1. After a second tab has been open, the tab that's left can stop saving, and its work is lost.**

- Input: in the first village, open the office's sign for 20 houses and press "Turn it away", so that
  the village is kept. Switch the apprentice back on. Open a second tab, which hides the first, and
  close it three seconds later. In the first, press Hurry and watch for 75 seconds. The tally says
  132 of 351 houses, and 332 delivered. Reload.
- Right: 132 houses and 332 delivered, as when the second tab was never open. README.md says that the
  browser keeps a village's lanes and boards from when the player first changes it, and that two tabs
  don't undo each other's work. Its exception is only about which tab's tally is kept.
- Seen: 50 of 351, and 32 delivered. The lanes to 82 houses, and every board that was earned or
  nailed up meanwhile, are gone, with no warning and no Undo.
- It needs no reload. Open another tab instead, or leave the second one open and switch back to it.
  The first tab, though it's still open, drops to 50 houses, and its apprentice is switched off.
- It can also hit the newer tab. With two windows side by side, open the second, close the first
  three seconds later, and watch as above. A reload takes 133 houses back to 50, and 332 delivered
  back to 36. README.md says that the tally of the tab that was last opened is kept.

**2. On a small phone, "Inkiest sign" puts the sign behind its own card.**

- Input: open the first village at 390x664, press "Inkiest sign", and wait three seconds.
- Right: the sign is in the part of the map that shows, since the button is there to find it.
- Seen: the sign is brought to y = 332, and the card starts at y = 315. The card hides the sign, its
  ring and its red blot, and the two signs that peep over the edge are other ones. In a full village
  it's the same there and at 360x640. At 667x375 and 1280x720 the sign shows.

**3. Undo can pin a notice to a sign that never had it.** This one is slight, and was seen by calling
`World` from a test.

- Input: in `planned.joined_village()`, turn away the costliest envelope (black door, hen, maple) at
  the sign from spot 356 to 305. Rub out that branch, draw a lane from 408 to 305, and press Undo.
- Right: the notice's sign hasn't come back, so its board stays spare. README.md says that a notice
  stays until its sign goes, and that a board whose sign is still missing waits.
- Seen: the notice goes up on the new sign at 408, which is another fork, and uses a board.

### Known gaps that could hurt a player, for the owner to decide

README.md allows each of these, or doesn't speak of it.

- **An edit in an old tab takes back boards that were earned.** Pin a notice and pause. Let a second
  tab run until it has 559 delivered and 28 spare boards, and then pin another notice in the first.
  Both tabs now have 32 delivered and 6 spare.
- **Someone who only watches loses everything on a reload,** until the first star. After 75 seconds
  in a hurry, 132 houses and 323 delivered went back to 50 and 32.
- **If two tabs save at once, an edit can vanish.** A running tab saves whenever a letter sets out or
  comes in. When such a save was made to land just after "Turn it away" in the other tab, the notice
  went without a word. How often that happens with two real windows wasn't measured.
- **Undo drops notices without a word if boards are short.** Pin eight on one sign, rub out its
  branch, nail up a board elsewhere and press Undo. Seven come back.
- **A save that can't be read opens as the first village,** with nothing said. Its text is kept under
  `village.unread`, but the page offers no way back to it.

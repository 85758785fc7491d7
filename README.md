# Addressed With Little Drawings

This is a game for the browser, in which you run the post in a village of some 350 houses and no
street names. An envelope shows a door, an animal and a tree, and walks from the post office to the
one house that has all three. The sign at each fork collects the pictures down each branch, but they
may be at different houses, so letters are often misled. Your job is to join every house by lanes,
and to sharpen the signs until the letters hardly wander.

## Run it

At the top of the project, run this, and open http://127.0.0.1:8080 in a browser that has WebGPU.

    stet run

Everyone's first village is the same, so you can try this on your first visit:

1. Press **Pause** within seven seconds, before the apprentice starts work. The tally says that 50
   of 351 houses are on lanes, and that the average worst walk is 20.6 steps.
2. Press **Inkiest sign**. A card opens for a sign that fools 22 houses, for 272 steps.
3. Press **Turn it away**. The average falls to 20.1, and the spare boards from 8 to 7.

## Play it

- **Draw lanes** by dragging from a lane. Houses are in pencil until a lane reaches them. Neighbors
  tend to share pictures, so a branch that keeps to one neighborhood misleads less.
- **Click a sign** to see what it says, and nail up a board of pairs, such as which doors go with
  which animals.
- **Rub out** a branch to lay it better.
- **Click a letter** to follow it, or write your own, even to a house that doesn't exist.
- **Earn stars** as the walks get shorter.
- **Or just watch.** An apprentice lays lanes and nails up boards until you take over.

Drag open land to move the map, and scroll or pinch to zoom. With a keyboard, tab to the map, and
the arrows move it under a sight, in small steps with Shift. Enter clicks there, and Space puts the
pen down or lifts it. `?` lists the keys.

## What's proved, and what's only tested

`stet prove` proves the main rules of the signs, the letters, the edits, the survey and the best
plan. Each is marked **Proved** below, and holds for any houses and lanes, however edits fall
between the letters' steps. The proofs share three gaps:

- They're about one village in one open tab. A reload, or another tab's edit, replaces it.
- They stop at the rules and their figures. That the controls do these things, that the envelopes
  keep moving, and that the map, the cards and the tally show it all, is only tested.
- Those marked † assume that no two houses have the same three pictures, which is only tested.

**Every other rule is only tested,** by `stet test`. The worst walks, the fooled houses, the ink,
the blame and the steps in vain are compared with plain models. Up to three tabs are opened, hidden,
reloaded and closed at random. Tests also look in the picture for the land, lanes, bridges, houses,
signs, boards, notices, envelopes, ink, highlights and stars, but nothing checks the smoke, the
woods, the mills, the boats, or how things sway and hop. The page has only been seen on Chromium's
software GPU.

## The rules

### Lanes and signs

A letter walks to the end of a lane that has no sign. Each of a sign's pictures has its own place on
the arm.

**Proved:**

- A sign never rules out a branch that contains the right house. Every branch of a fork has a sign,
  and no other lane does. It has just the pictures that are down its branch.
- A sign turns a letter away for just three reasons: one of the letter's pictures isn't down the
  branch, a board shows that two of them share no house there, or a notice crosses the letter out
  and its house isn't there.
- Lanes never make a loop. Laying one does its job and no more, whenever it's allowed. Finding its
  way is only tested.

### Letters

A house that has no lane counts as no match. It then shows an envelope, and gets a new letter when a
lane reaches it. A letter may also come back if that lane came, or was drawn again by hand, after it
had set out. Its house then gets a new letter at once.

**Proved:**

- A letter never searches the same dead end twice. It never walks down any lane twice, even one that
  has been rubbed out and drawn again.
- A letter obeys the signs, and only turns back when each way on has been tried or is ruled out.
- A letter is delivered only where all its pictures match, and always when it's at such a house.
- A letter only gives up at the office, and never if the same lanes have led to its house ever since
  it was sent.
- Every search ends, and a letter with no house comes back, within 2,081 moves, plus any that Undo
  adds.
- No letter is lost. The number sent is the number delivered, returned or still out, and each that's
  out is on a lane.
- No letter walks while the post's clock is stopped, as it is by Pause.

### Ink and blame

- A letter that backs out drags ink behind it, and the sign that sent it there gets a blot. The sign
  is blamed two steps for each of its branch's lanes that the letter tried. More blame makes a
  larger blot, and the one that has wasted the most steps is red.
- Ink and blame fade in a minute. A new board clears the blame for the letters that it would have
  stopped, and a new lane for those whose house it joins to the branch.
- "Inkiest sign" finds the worst sign too, but passes over one that has all three boards of pairs
  and fools no house, unless only such signs have any blame.
- It brings its sign to the middle of the window, or if a card is there, to the middle of the
  broadest clear part. It zooms out if the ring wouldn't fit, and keeps the sign and its ring clear
  of the cards and the toolbar until the player moves the map or chooses something else.
- A step is in vain unless it's on the straight way to where the letter is now. The tally gives
  their share for the letters that were delivered, of the last 50 to come in. While there are none,
  as after a reload, it shows a dash.

**Proved:** no sign is blamed for a letter whose house is down its branch. "Inkiest sign" never
passes over a worse sign that has room for a board, or whose card lists a fooled house.

### The survey

- A house's **worst walk** is the steps that its letter would take if it searched every wrong branch
  that the signs allow before each right one. That's a step down each lane that it can reach without
  passing its house, and a step back up each that's off the straight way. The tally has the average
  for the houses on lanes, rounded up to a tenth.
- The tally also says whether the latest edit raised or lowered the exact average, which it may do
  without changing the figure. One stroke of the pen is one edit, and the apprentice's edits count.
  Nothing is said after a reload or another tab's edit.
- A sign **fools** a house if the way there passes its fork, takes another branch, and the sign lets
  that house's letter by. Its card has how many it fools, what that costs them, and the costliest
  one's envelope. Each house down the branch holds up those of its pictures that it has.

**Proved:**

- The survey is never out of date, and taking it changes nothing but the score. It counts each worst
  walk as above.
- No letter takes more steps than its house's worst walk,† if nothing is edited after it's sent.

### Boards and notices

- You start with seven boards, and earn one for every 25 deliveries. Boards that lose their sign are
  spare again.
- A board's row on the card says how many steps it would take off the sum of all worst walks, or how
  many taking it down would add. If one that isn't up would save more than the sign's fooled houses
  lose, the card says why: it also stops letters that an earlier sign sent this way. One line does
  for all three boards.
- "Turn it away" pins a **notice** for a sign's costliest envelope. A letter that's already past the
  sign carries on.
- A notice is written on a spare board, and what this page says of boards goes for notices too,
  except that the apprentice pins none. It stays until it's taken down or its sign goes.
- A sign may have several notices, which its card lists oldest first. On the map, one crossed-out
  envelope stands for all.
- If a notice's house is later joined down its branch, the notice stays up and keeps its board. But
  it does nothing while the house is there, and its row says so.

**Proved:**

- Boards and notices together never outnumber the boards earned. Nailing one up or taking it down
  does its job and no more, whenever it's allowed.
- A board or a notice changes the sum by exactly what its row said, and putting one up lengthens no
  worst walk and moves no letter.
- Turning an envelope away takes off the sum exactly what the card said it loses.† That sign then
  stops letters with exactly those three pictures, and no sign treats any other letter differently.
  That the card finds every fooled house, and so the costliest, is only tested.

### Rubbing out, and Undo

- A letter that's carried off a rubbed-out lane waits three seconds, or a quarter of that in a
  hurry.
- Undo lays the branch again, with any of the way to it that has gone since, but leaves newer lanes
  as they are. The branch's ink and blame don't come back.
- Its boards go back up if there are enough to spare. One whose sign is still missing waits for the
  Undo that brings that back.
- Undo puts each letter for the branch back as far along its way as it had got, unless newer lanes
  have changed that way. One that has already given up stays returned, and its house gets one new
  letter.
- Several rubbings out can be undone in any order, and no amount of that keeps a letter out.
- A waiting Undo goes with "Back to best" or a new village, and isn't saved.

**Proved:**

- Rubbing out a branch does its job and no more, whenever it's allowed. A letter on it is carried
  back to where the branch began, and the others stay where they are.
- Undo never moves a lane or takes a board down. What it brings back is only tested.
- A letter that's put back still finds its house,† if it hasn't given up yet and nothing else was
  edited in between. Its house must have had a lane from when it was sent until the rubbing out.
  That Undo puts back every such letter is only tested.
- Each Undo adds at most 1,040 moves to the limit on a search, and none for a letter with no house.

### Stars and the best plan

- A plan counts once every house is on a lane. It earns one **star**, two at an exact average of 35
  or less, and three at 27 or less. The apprentice's work counts, and a village never loses a star.
  In the first village, 103 to 133 boards on the shortest ways earned the third star, with no
  notice.
- Each star is celebrated once, in the tab that earns it. A village that was saved before there were
  stars celebrates its own when it's first opened.
- The village remembers its **best plan**, which is the earliest with the lowest average that
  counted. Each piece of a stroke of the pen can make one.
- "Back to best" asks, and then brings back that plan, and the apprentice steps aside. If a saved
  tally hasn't earned all of the plan's boards, it puts up as many as it has, and stays on offer.

**Proved:**

- No edit loses a star, and only a lower average replaces the best plan. If every house is on a
  lane, the best is at least as good as the plan on the map. Stars go by the limits above.
- "Back to best" gives exactly the best plan's lanes, and no boards but that plan's. A board is only
  left off if it has no sign, or too few have been earned. Each letter ends up at the last spot on
  its way that the two plans share, and the counts of those delivered and returned don't change.

### Saving, and several tabs

- The browser keeps a village from when the player first changes it, or it first earns a star: its
  lanes, boards, best plan and tally, and whether the apprentice is at work, but not its ink. After
  a reload, the letters that were out are posted afresh. If a save has more boards than it has
  earned, boards of pairs are kept ahead of notices. Older saves still open.
- From then on, every tab saves what it adds, and takes up what the others have saved. Opening,
  hiding, showing or closing a tab takes nothing away, and nor does the Back button.
- Tabs that run at the same time share one village: an edit in either shows in both, and a delivery
  in either counts in both. Each has its own letters, which start again when the other edits.
  There's one apprentice, who works in one tab at a time.
- If two tabs change the plan in the same instant, only one change stands, and the player's comes
  before the apprentice's. Two deliveries to one house in the same instant count as one. The better
  of their best plans is kept.

**Proved:** when two saves of a village are put together, no delivery is lost, since each house gets
the higher of its two counts, and the plan is the one that has had more edits. Counting the edits,
and that each tab takes up the result, are only tested.

### Phones

- No card covers another, which is tested in 150 sizes of window.
- While the map is at less than half its opening size, a finger's drag always moves it, and never
  draws.
- On an upright phone, the tally shows only the survey and the boards while a sign's card is open.
  That card scrolls, so that its notices never crowd out the map.
- On a phone held sideways, down to 568x320, the tally is on the left and the card on the right, and
  each scrolls to keep its controls in reach. A square of at least 120 pixels of the map shows
  between them, and a toast goes at the top of that gap.

## Known limits

- Close up, a click on a sign's point, board or notice misses the sign.
- A drag onto a few of the houses can stop short.
- Undo can put a notice on another fork's sign, and says nothing if boards are too few.
- Rubbing out a branch can strip the sign across the fork.
- A save that can't be read opens as the first village. Its text is set aside under `village.unread`
  at the next save.
- "Start a new village" doesn't warn that the stars and the best plan go.
- A tab loses its ink, its open card and its Undo whenever another tab changes the plan, even by the
  apprentice's hand.

## The code

It's in site/src, with each file's tests beside it. The styles are in site/style.css.

| | |
|-|-|
| The rules | pictures, signs, lanes, letter, post, survey and score, which know nothing of places or time |
| Their proofs | beside the code, in histories for a letter's whole journey, and in promises for the survey |
| The map | grid, village, paths, curves, gardens and signposts |
| Life on it | world, whose parts in world/ each do one job, with walkers, senders, ink, logbook and apprentice |
| What the browser keeps | saves has the layout, which is recorded in saved/ at the project's top, and shelf stores it |
| Saving | saving says when a tab writes and reads, and sharing says what two tabs end up with |
| The drawings | art/, as lists of shapes that both the GPU and the cards' SVG draw |
| The picture | paint/, starting from painter |
| The page | app, map_view, camera, clearing, pointing, highlights, toolbar and cards/, with their state in game |
| Tests of the whole page | app for the picture, layout for phones and windows, stars, and tabs |
| The tests' helpers | opening, looking and reading for the page, hamlet and planned for villages, and running for time |
| The tests' models | plainly for the signs and the survey, and watching for the ink, the figures and the letters owed |

The page uses Stet's look, icons, dialogs, toasts, tooltips, shortcuts, gestures and zoom buttons.
It leaves extra/zoomable's frame, which scales markup, since this map is drawn afresh at each zoom.
It has no data table: a board's chart of pairs is a picture, with nothing to sort or select.

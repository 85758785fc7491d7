# Addressed With Little Drawings

A village of some 350 houses with no street names. An envelope shows a door, an animal and a tree,
and walks from the post office to the one house that has all three. The sign at each fork collects
the pictures down each branch, but they may be at different houses, so letters are often misled. One
that backs out drags ink behind it, and the sign that sent it there gets a blot. The worst is red.

    stet run    # serves it at http://127.0.0.1:8080, for a browser that has WebGPU

- **Draw lanes** by dragging from a lane. Houses are in pencil until a lane reaches them. Neighbors
  tend to share pictures, so a branch that keeps to one neighborhood misleads less.
- **Click a sign** to see what it says, and nail up a board of pairs, such as which doors go with
  which animals. You start with seven boards, and earn one for every 25 deliveries.
- **Turn an envelope away** from a sign's card, which pins a notice to the sign.
- **Rub out** a branch to lay it better. Undo brings it back, and puts its letters back on their way.
- **Click a letter** to follow it, or write your own, even to a house that doesn't exist.
- **Earn stars** by joining every house, and then bringing the average worst walk down.
- **Or just watch.** An apprentice lays lanes and nails up boards until you take over.

Drag open land to move the map, and scroll or pinch to zoom. While the map is at less than half its
opening size, a finger's drag always moves it, and never draws. With a keyboard, tab to the map, and
the arrows move it under a sight, in small steps with Shift. Enter clicks there, and Space puts the
pen down or lifts it. `?` lists the keys.

## The survey, stars and the best plan

- A house's **worst walk** is the steps that its letter would take if it searched every wrong branch
  that the signs allow before each right one. The tally has the average for the houses on lanes,
  rounded up to a tenth, and says whether the latest edit raised or lowered it.
- A sign **fools** a house if the way there passes its fork, takes another branch, and the sign lets
  that house's letter by. Its card has how many it fools, what that costs them, and the costliest
  one's envelope. Each house down the branch holds up those of its pictures that it has.
- A board's row says how many steps it would take off the sum of all worst walks, or how many taking
  it down would add.
- A plan counts once every house is on a lane. It earns one **star**, two at an average of 35 or
  less, and three at 27 or less. The apprentice's work counts. A village never loses a star.
- The village remembers its **best plan**, which is the earliest with the lowest average that
  counted. "Back to best" asks, and then brings back just its lanes and boards. A letter whose way
  from the office changes is carried back to the last spot whose way doesn't. The counts of letters
  stay, the apprentice steps aside, and any waiting Undo goes.

## Notices

- "Turn it away" pins a **notice** for a sign's costliest envelope. The sign then turns away letters
  with exactly those three pictures. One that's already past it carries on.
- The card lists a sign's notices, oldest first. On the map, one crossed-out envelope stands for all.
- A notice is written on a spare board, and a sign may have several. It stays until it's taken down
  or its sign goes. The apprentice pins none. In all else, what this page says of boards goes for
  notices too.
- **A notice never turns a letter away from its own house.** The ticket doesn't say what happens if
  that house is later joined down the notice's branch, and the brief says that a sign never rules
  out the right branch. So the notice stays up and keeps its board, but does nothing while the house
  is there, and its row says so.
- If a board that isn't up would save more steps than the sign's fooled houses lose, the card says
  why: it also stops letters that an earlier sign sent this way. One line does for all three boards.

## Saving, and several tabs

- The browser keeps a village from when the player first changes it, or it first earns a star: its
  lanes, boards, best plan and tally, and whether the apprentice is at work, but not its ink or Undo.
  After a reload, the letters that were out are posted afresh.
- From then on, every tab saves what it adds, and takes up what the others have saved. Opening,
  hiding, showing or closing a tab takes nothing away, and nor does the Back button.
- **Tabs that run at the same time share one village: an edit in either shows in both, and a delivery
  in either counts in both.** Each has its own letters, which start again when the other edits. There's
  one apprentice, who works in one tab at a time.
- If two tabs change the plan in the same instant, only one change stands, and the player's comes
  before the apprentice's. Two deliveries to one house in the same instant count as one. The better of
  their best plans is kept.

## What's proved

These hold for any houses and lanes, and however edits fall between the letters' steps. They share
three gaps:

- They're about one village in one open tab. A reload, or an edit in another tab, replaces it with
  what was saved, and the saved letters start their searches again. Of saving, only the rule under
  "Two tabs" is proved.
- They're about the rules and their figures. That the buttons do these things, and that the map, the
  cards and the tally show them, is only tested.
- Those marked † assume that no two houses have the same three pictures, which is only tested.

The letters and the signs:

- **A sign never rules out a branch that contains the right house.** Every branch of a fork has a
  sign, and no other lane does. It has just the pictures that are down its branch.
- **A sign turns a letter away for just three reasons:** one of the letter's pictures isn't down the
  branch, a board shows that two of them share no house there, or a notice crosses the letter out and
  its house isn't there.
- **A letter never searches the same dead end twice.** It never walks down any lane twice, even one
  that has been rubbed out and drawn again.
- **A letter obeys the signs,** and only turns back when each way on has been tried or is ruled out.
- **A letter is delivered only where all its pictures match,** and always when it's at such a house.
- **A letter only gives up at the office,** and never if the same lanes have led to its house ever
  since it was sent.
- **Every search ends, and a letter with no house comes back,** within 2,081 moves. For a letter that
  has a house, each Undo can add up to 1,040 more.
- **No letter is lost.** The number sent is the number delivered, returned or still out, and each
  that's out is on a lane.
- **No sign is blamed for a letter whose house is down its branch.**
- **"Inkiest sign" never passes over a worse sign** that has room for a board, or whose card lists a
  fooled house. That it does pass over the others is only tested.
- **No letter walks while the post's clock is stopped,** as it is by Pause.

The edits:

- **An edit does its job and no more.** Laying a lane, rubbing out a branch, and nailing up or taking
  down a board each work whenever they're allowed. A letter on a lane that's rubbed out is carried
  back to where the branch began, and the others stay where they are. Finding the way for a new lane
  is only tested.
- **Lanes never make a loop,** and boards and notices together never outnumber the boards earned.
- **Undo never moves a lane or takes a board down.** That it brings back the lanes, boards and
  notices is only tested.
- **A letter that's put back after a rubbing out still finds its house,**† if it hasn't given up yet
  and nothing else was edited in between. Its house must have had a lane from when it was sent until
  the rubbing out. That Undo puts back every letter for the branch is only tested.

The survey and the best plan:

- **The survey is never out of date,** and taking it changes nothing but the score. A worst walk
  counts a step down each lane that the signs let the letter reach without passing its house, and a
  step back up each of those that's off the straight way.
- **No letter takes more steps than its house's worst walk,**† if nothing is edited after it's sent.
- **A board or a notice changes the sum by exactly what its row said,** and putting one up lengthens
  no worst walk and moves no letter.
- **Turning an envelope away takes off the sum exactly what the card said it loses.**† That sign then
  stops that envelope, and no sign treats any other differently. That the card finds every fooled
  house, and so the costliest, is only tested.
- **No edit loses a star, and only a lower average replaces the best plan.** If every house is on a
  lane, the best is at least as good as the plan on the map. Stars go by the limits above.
- **"Back to best" gives exactly the best plan's lanes, and no boards but that plan's.** A board is
  only left off if it has no sign, or too few have been earned. Each letter ends up at the last spot
  on its way that the two plans share, and the counts of those delivered and returned don't change.

Two tabs:

- **When two saves of a village are put together, no delivery is lost,** since each house gets the
  higher of its two counts, and the plan is the one that has had more edits. Counting the edits, and
  that each tab saves and takes up the result, are only tested.

## What's only tested

The proofs stop at the letters' moves from one spot to the next, and at the list of pictures for a
sign. Tests cover these:

- That the envelopes keep every letter moving until it's in, and that no two houses are alike.
- That a house whose letter came back is sent another, once it has a lane.
- That rubbing out and undoing, over and over, keeps no letter out, and that several rubbings out can
  be undone in any order.
- That a reload keeps the village, and that no lane, board or delivery is lost while up to three tabs
  are opened, hidden, shown, reloaded and closed at random, or by a tab that missed some saves.
- That stars and the best plan outlast a reload, a second tab and two tabs that save at once, that an
  older save opens, and that each star is celebrated once.
- That notices outlast a reload, a second tab and Undo, that a save from before them opens, and that
  the apprentice pins none.
- That boards alone can earn the third star in the first village, on the shortest ways. It took 103
  to 133 of them, depending on how ties between ways fell.
- That the worst walks are those of a plain model, which searches fork by fork, and that a letter's
  card never counts more steps. Which houses a sign fools is compared with that model too.
- The rounding of the average, whether an edit raised or lowered it, and when Back to best is
  offered.
- Which lanes get ink, how much blame a sign gets, and the steps in vain. They're compared exactly
  with a model that watches the envelopes, while lanes and boards change at random.
- That each of a sign's pictures has its own place on the arm, for every sign in three full villages,
  and shows on the screen, for four signs.
- That a sign that has wasted more steps has a larger blot, and that boards cut the wandering.
- That a finger draws down to half the opening size, and only moves the map below that.
- That no card covers another in 150 sizes of window, and that a phone held sideways shows a square of
  the map and has its controls in reach.
- That no card or toolbar covers the sign that "Inkiest sign" has found, or its ring.
- The controls, by pointer and by keys, the tally and the cards, including each reason for a letter's
  coming back, the figures that a sign's card shows, and when it has the line about earlier signs.

Page tests also look in the picture for the land, lanes, bridges, houses, boards, notices, envelopes,
ink, highlights and stars, and for the office's signs in a crowd. Nothing checks the smoke, the
woods, the mills, the boats, or how things sway and hop. It has only been seen on Chromium's software
GPU.

## Where the brief was silent

- Signs stand only at forks, so a letter walks to the end of a lane that has none.
- A house that has no lane counts as no match. It then shows an envelope, and gets a new letter when
  a lane reaches it. A letter may also come back if that lane came, or was drawn again by hand, after
  it had set out. Its house then gets a new letter at once.
- A letter that's carried off a rubbed-out lane waits three seconds, or a quarter of that in a
  hurry. Boards that lose their sign are spare again.
- Undo lays the branch again, with any of the way to it that has gone since, but leaves newer lanes
  as they are. Its boards go back up if there are enough to spare. One whose sign is still missing
  waits for the Undo that brings that back. The branch's ink and blame don't come back.
- Undo also puts each letter for that branch back as far along its way as it had got, unless newer
  lanes have changed that way. One that has already given up stays returned, and its house gets one
  new letter.
- If a saved tally hasn't earned all of the best plan's boards, going back puts up as many as it has,
  and stays on offer. A save keeps boards of pairs ahead of notices.
- "Raised", "lowered" and the stars go by the exact average, so an edit can lower it without changing
  the figure. One stroke of the pen is one edit, though each piece of it can make a best plan. The
  apprentice's edits count, and nothing is shown after a reload or another tab's edit.
- A star is celebrated in the tab that earns it. A village that was saved before there were stars
  celebrates its own when it's first opened.
- A step is in vain unless it's on the straight way to where the letter is now. The tally gives their
  share for the letters that were delivered, of the last 50 to come in. While there are none, as after
  a reload, it shows a dash.
- "Inkiest sign" passes over a sign that has all three boards of pairs and fools no house, unless only
  such signs have any blame. The red blot doesn't: it's the one that has wasted the most steps.
- That button brings its sign to the middle of the window, or if a card is there, to the middle of the
  broadest clear part. It zooms out if the ring wouldn't fit, and keeps the sign clear of the cards
  until the player moves the map or chooses something else.
- On an upright phone, the tally shows only the survey and the boards while a sign's card is open.
  That card scrolls, so that its notices never crowd out the map.
- On a phone held sideways, down to 568x320, the tally is on the left and the card on the right, and
  each scrolls. At least 120 pixels of the map show between them, and a toast goes at the top of that.
- A sign is blamed two steps for each of its branch's lanes that a misled letter tried. Ink and blame
  fade in a minute. A new board clears the blame for the letters that it would have stopped, and a
  new lane for those whose house it joins to the branch.

## Known limits

- Close up, a click on a sign's point, board or notice misses the sign.
- A drag onto a few of the houses can stop short.
- Undo can put a notice on another fork's sign, and says nothing if boards are too few.
- Rubbing out a branch can strip the sign across the fork.
- A save that can't be read opens as the first village. Its text is set aside under `village.unread`
  at the next save.
- "Start a new village" doesn't warn that the stars and the best plan go.
- A tab loses its ink, its open card and its Undo whenever another tab changes the plan, even by the
  apprentice's hand.

## The code

It's all in site/src.

| | |
|-|-|
| The rules | pictures, signs, lanes, letter, post, survey and score, which know nothing of places or time |
| Their proofs | beside the code, in histories for a letter's whole journey, and in promises for the survey |
| The map | grid, village, paths, curves, gardens and signposts |
| Life on it | world, with walkers, senders, ink, logbook and apprentice |
| What the browser keeps | saves, whose layout is recorded in saved/ at the project's top |
| The drawings | art/, as lists of shapes that both the GPU and the cards' SVG draw |
| The picture | paint/, starting from painter |
| The page | app, map_view, camera, clearing, toolbar and cards/, with their state in game |
| The tests' models | plainly for the signs and the survey, and watching for the ink, the figures and the letters owed |

The page uses Stet's look, icons, dialogs, toasts, tooltips, shortcuts, gestures and zoom buttons. It
leaves extra/zoomable's frame, which scales markup, since this map is drawn afresh at each zoom. It
has no data table: a board's chart of pairs is a picture, with nothing to sort or select.

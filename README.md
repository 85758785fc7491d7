# Addressed With Little Drawings

A village of some 350 houses with no street names. An envelope shows a door, an animal and a tree,
and walks from the post office to the one house that has all three. The sign at each fork collects
the pictures down each branch, but they may be at different houses, so letters are often misled. One
that backs out drags ink behind it, and the sign that sent it there gets a blot.

    stet run    # serves it at http://127.0.0.1:8080, for a browser that has WebGPU

- **Draw lanes** by dragging from a lane. Houses are in pencil until a lane reaches them. Neighbors
  tend to share pictures, so a branch that keeps to one neighborhood misleads less.
- **Click a sign** to see what it says, and nail up a board of pairs, such as which doors go with
  which animals. You start with a few boards, and earn one for every 25 deliveries.
- **Rub out** a branch to lay it better. That can be undone.
- **Click a letter** to follow it, or write your own, even to a house that doesn't exist.
- **Or just watch.** An apprentice lays lanes and nails up boards until you take over.

Drag open land to move the map, and scroll or pinch to zoom. `?` lists the keys. A reload starts
again from the first village.

## The rules

These are proved, for any houses and lanes, and however edits fall between the letters' steps:

- **A sign never rules out a branch that contains the right house.** It lets a letter by exactly when
  each of its pictures is down the branch, and each pair that has a board is at one house there.
- **A letter never searches the same dead end twice.** It never goes down any lane twice, even one
  that has been rubbed out and drawn again.
- **A letter is delivered only where all its pictures match,** and always when it's at such a house.
- **A letter only gives up at the office,** and never if a lane has led to its house ever since it
  was sent.
- **No letter is lost.** The number sent is the number delivered, returned or still out, and each
  that's out is on a lane.
- **Lanes never make a loop,** and no more boards are up than have been earned.

It's also proved that, while the lanes and boards stay as they are, every search ends: at the right
house if a lane leads to one, and otherwise **back at the office**. That a search ends when they
change under it is only tested.

The proofs are about the letters' moves from one spot to the next, in lanes.stet, letter.stet and
post.stet. These are only tested: that every fork has signs, that no two houses are alike, that the
envelopes on the screen keep up with those moves, the ink and the blame, that boards cut the
wandering, the controls and the figures. Page tests look in the picture for the land, lanes, bridges,
houses, signs, boards, envelopes, ink and highlights. Nothing checks the smoke, the woods, the mills,
the boats, or how things sway and hop. It has only been seen on Chromium's software GPU.

## Where the brief was silent

- Signs stand only at forks, so a letter walks to the end of a lane that has none.
- A house that has no lane counts as no match. It then shows an envelope, and gets a new letter when
  a lane reaches it. A letter may also come back if that lane came after it had set out.
- A letter on a lane that's rubbed out is carried back to where the branch began. Boards that lose
  their sign are spare again.
- Ink and blame fade in a minute. A new board clears the blame for the letters that it would have
  stopped.

## The code

It's all in site/src.

| | |
|-|-|
| The rules | pictures, signs, lanes, letter and post, which know nothing of places or time |
| The map | grid, village, paths, curves, gardens and signposts |
| Life on it | world, with walkers, senders, ink, logbook and apprentice |
| The drawings | art/, as lists of shapes that both the GPU and the cards' SVG draw |
| The picture | paint/, starting from painter |
| The page | app, map_view, toolbar and cards/, with their state in game |

The page uses Stet's look, icons, dialogs, toasts, tooltips, shortcuts, gestures and zoom buttons. It
leaves extra/zoomable's frame, which scales markup, since this map is drawn afresh at each zoom. It
has no data table: a board's chart of pairs is a picture, with nothing to sort or select.

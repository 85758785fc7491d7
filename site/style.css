@import "stet/look";
@palette { color: #27339c; gray: warm }

:root {
  --paper: #fffaec;
  --pen: #43342c;
  --radius: 8px;
  --font-size: 14px;
  --font-sans: "Iowan Old Style", "Palatino Linotype", Palatino, Georgia, serif;
  --font-heading: var(--font-sans);
}

html, body { height: 100%; overflow: hidden; background: #f6eedb; }
canvas { position: fixed; inset: 0; width: 100%; height: 100%; touch-action: none; cursor: grab; }
canvas.over-lane { cursor: crosshair; }
canvas.over-thing { cursor: pointer; }

/* The keys' pointer. */
.sight {
  display: none;
  position: fixed;
  inset: 50% auto auto 50%;
  translate: -50% -50%;
  width: 22px;
  height: 22px;
  border: 2px solid var(--pen);
  border-radius: 50%;
  box-shadow: 0 0 0 2px white, inset 0 0 0 2px white;
  pointer-events: none;
}
canvas:focus-visible + .sight { display: block; }

/* Whatever lies on the map is a sheet of paper. */
.sheet {
  padding: 12px 14px;
  color: var(--pen);
  background: var(--paper);
  border: 1.5px solid var(--pen);
  border-radius: 10px;
  box-shadow: 2px 3px 0 rgb(67 52 44 / 0.25);
}

.no-gpu { position: fixed; inset: 45% auto auto 50%; translate: -50%; }

/* The tally and the card keep --edge from the window's edges, and stop short of the toolbar. Its
   height comes from its buttons and its padding, so if those change, measure it again. */
main {
  --edge: 12px;
  --toolbar-bottom: 12px;
  --toolbar-height: 46px;
  --toolbar-top: calc(var(--toolbar-bottom) + var(--toolbar-height));

  /* What's left for the toolbar, with the usual gap above it, and with the least. */
  --toolbar-room: calc(var(--toolbar-top) + 18px);
  --least-toolbar-room: calc(var(--toolbar-top) + 10px);
}

.toolbar {
  position: fixed;
  inset: auto auto var(--toolbar-bottom) 50%;
  translate: -50%;
  display: flex;
  gap: 6px;
  align-items: center;
  padding: 6px;
  white-space: nowrap;
}

.toolbar > [aria-pressed=true] { background: #ffd772; }
.zoom { position: fixed; inset: auto 4px 4px auto; }
.toasts { --toasts-inset: auto 12px var(--toolbar-room) auto; }

/* As the window narrows, the toolbar loses its words, and then the zoom buttons beside it go. */
@media (width <= 860px) { .toolbar span { display: none; } }
@media (width <= 640px) { .zoom { display: none; } }

/* The card for whatever is chosen. */
.chosen {
  position: fixed;
  inset: var(--edge) var(--edge) auto auto;
  display: grid;
  gap: 10px;
  width: 272px;
  max-height: calc(100dvh - var(--edge) - var(--toolbar-room));
  overflow-y: auto;
}
.chosen h2 { font-size: 17px; font-style: italic; }
.chosen h2, .chosen p, .chosen figure { margin: 0; }
.chosen .close { position: absolute; inset: 8px 8px auto auto; }
.news { font-weight: 600; }
.switch { display: flex; gap: 8px; align-items: center; }

.drawn { display: block; width: 100%; aspect-ratio: 1; }
.address { display: grid; grid-template-columns: repeat(3, 1fr); text-align: center; }
.address .drawn { width: 56px; margin: auto; }
.address figcaption { font-size: 12px; font-style: italic; color: var(--pen); }
.envelope {
  padding: 8px 2px 4px;
  background: white;
  border: 6px solid;
  border-image: repeating-linear-gradient(135deg, #df4a3c 0 9px, white 0 15px, #3a66c4 0 24px, white 0 30px) 6;
  box-shadow: 0 1px 3px rgb(67 52 44 / 0.4);
  rotate: -1.2deg;
}

.pictures { display: grid; grid-template-columns: repeat(8, 1fr); gap: 2px; }
.pictures button { padding: 1px; min-height: 0; border-radius: 5px; }
.pictures [aria-pressed=true] { background: #ffd772; outline: 1.5px solid var(--pen); }
.absent { opacity: 0.13; filter: grayscale(1); }

.board { display: grid; grid-template-columns: 34px 1fr auto; gap: 8px; align-items: center; }
.board > div { display: grid; justify-items: start; line-height: 1.25; }
.board .link { font-size: 12px; }
.also-stops { font-size: 12px; font-style: italic; line-height: 1.25; }
.costliest { display: grid; grid-template-columns: 1fr auto; gap: 6px 8px; align-items: center; font-size: 13px; line-height: 1.3; }
.costliest p, .notices p { grid-column: 1 / -1; }
.costliest .envelope { padding: 4px 3px 2px; border-width: 4px; line-height: 1.1; }
.costliest .drawn { width: 36px; }
.costliest figcaption { font-size: 11px; }
.notices { display: grid; gap: 6px; margin: 0; padding: 6px 0 0; border-top: 1px dotted #bfae90; }
.notices li { display: grid; grid-template-columns: 68px 1fr auto; gap: 2px 8px; align-items: center; margin: 0; line-height: 1.2; }
.notices small, .notices p { font-size: 12px; }
.notices p { font-style: italic; }
.crossed-out { position: relative; display: grid; grid-template-columns: repeat(3, 1fr); padding: 3px 1px; background: white; border: 1px solid var(--pen); }
.crossed-out::after {
  --stroke: transparent calc(50% - 1px), #d2402f 50%, transparent calc(50% + 1px);
  content: "";
  position: absolute;
  inset: 0;
  background: linear-gradient(to top right, var(--stroke)), linear-gradient(to bottom right, var(--stroke));
}
.pairs { display: grid; grid-template-columns: repeat(9, 1fr); gap: 1px; }
.pairs span { background: #f7edd0; }
.pairs .pair { background: radial-gradient(var(--pen) 28%, #f7edd0 33%); }

/* The title and the figures. */
.tally {
  position: fixed;
  inset: var(--edge) auto auto var(--edge);
  width: 236px;
  max-height: calc(100dvh - var(--edge) - var(--least-toolbar-room));
  overflow-y: auto;
}
.tally h1 { margin: 0; font-size: 21px; font-style: italic; line-height: 1.1; color: #27339c; }
.tally p { margin: 6px 0 8px; font-size: 13px; line-height: 1.3; }
.tally dl { display: block; margin: 0; }
.tally dl div { display: flex; justify-content: space-between; border-top: 1px dotted #bfae90; }
.tally dt, .tally dd { margin: 0; color: inherit; }
.tally dd { font-weight: 600; font-variant-numeric: tabular-nums lining-nums; }
.tally .switch { margin-top: 6px; }

.standing { margin-bottom: 6px; padding: 4px 6px; background: #f7edd0; border-radius: 6px; }
.standing > div { display: flex; gap: 0 6px; align-items: baseline; justify-content: space-between; }
.standing strong { font-variant-numeric: tabular-nums lining-nums; }
.standing small { font-size: 12px; color: inherit; }
.stars, .stars span { display: flex; align-self: center; }
.stars svg { width: 18px; height: 18px; opacity: 0.35; }
.stars .earned svg { fill: #ffb81f; opacity: 1; }
.standing button { width: 100%; margin: 4px 0 2px; background: var(--paper); border: 1px solid var(--pen); }
.trend { margin-left: auto; white-space: nowrap; }
.standing .raised { color: #b3261e; }
.standing .lowered { color: #1c6b35; }

.help { max-width: min(34rem, 100vw - 24px); padding: 20px 24px; }
.help h2 { font-style: italic; outline: none; }
.help p { color: inherit; }
.help ul { margin: 0 0 12px; padding-left: 1.2em; }
.help dl.shortcuts { columns: 2; display: block; }

/* A phone is any window that's narrow or low. Its cards shrink, and it's either sideways or upright. */
@media (width <= 640px), (height <= 480px) {
  main { --edge: 8px; --toolbar-height: 42px; }
  .sheet { padding: 8px 10px; }
  .toolbar { gap: 0; padding: 4px; }
  .tally h1 { font-size: 16px; }
  .tally p { margin: 2px 0 4px; font-size: 12px; }
  .tally dl, .tally .switch, .standing { font-size: 12px; }
  .standing { margin-bottom: 2px; padding: 2px 6px; }
  .standing button { min-height: 26px; margin: 0; font-size: 12px; }
  .chosen { gap: 6px; }
  .address .drawn { width: 34px; }
  .envelope { padding: 2px; border-width: 4px; }

  /* The toolbar is 4px shorter here, and a toast stays where it was. */
  .toasts { --toasts-inset: auto 12px calc(var(--toolbar-room) + 4px) auto; }

  /* A sign's card is the tallest, so it's packed tight. */
  .sign-card { gap: 4px; font-size: 12px; }
  .sign-card .pictures { grid-template-columns: repeat(12, 1fr); }
  .board { grid-template-columns: 26px 1fr auto; }
  .board > div { display: flex; flex-wrap: wrap; gap: 0 6px; align-items: baseline; }
  .notices { gap: 4px; padding-top: 4px; }

  /* Only a tall phone has room for the hints. */
  @media (height <= 740px) {
    :is(.tally, .chosen) .hint { display: none; }
    .tally h1 { margin-bottom: 4px; }
  }

  /* Sideways, it has a card at each side, with at least --map-width of the map between them. */
  @media (height <= 480px) and (orientation: landscape) {
    main {
      --map-width: 136px;
      --both-widths: calc(100vw - 2 * var(--edge) - var(--map-width));
      --card-width: min(272px, 0.56 * var(--both-widths));
      --tally-width: min(236px, var(--both-widths) - var(--card-width));
    }
    .tally { width: var(--tally-width); }
    .tally h1 { font-size: min(16px, var(--tally-width) / 15.5); }
    .chosen { width: var(--card-width); max-height: calc(100dvh - var(--edge) - var(--least-toolbar-room)); }
    .chosen.sign-card :is(button, small) { font-size: 12px; }
    .notices li { grid-template-columns: 68px 1fr; }
    .notices li button { grid-area: 1 / 2; justify-self: end; }
    .notices small { grid-column: 1 / -1; }

    /* A toast goes between them, where it hides no button. */
    main:has(.chosen) .toasts {
      --toasts-inset: var(--edge) calc(var(--card-width) + 12px) auto calc(var(--tally-width) + 12px);
      width: auto;
    }
    main:has(.chosen) .toast { flex-wrap: wrap; gap: 2px 8px; padding: 4px 8px; font-size: 12px; }
    main:has(.chosen) .toast > :not(button) { flex-basis: 100px; }
  }

  /* Upright, it has strips along the top and the bottom, which scroll before they'd meet. */
  @media (height > 480px), (orientation: portrait) {
    main { --card-height: 42dvh; }
    .tally {
      right: var(--edge);
      width: auto;
      max-height: calc(100dvh - var(--card-height) - 2 * var(--edge) - var(--toolbar-room));
    }
    .tally dl { display: grid; grid-template-columns: 1fr 1fr; gap: 0 14px; }
    .chosen { inset: auto var(--edge) var(--toolbar-room); width: auto; max-height: var(--card-height); }
    .pictures, .pairs { width: 272px; justify-self: center; }

    .standing { display: flex; flex-wrap: wrap; gap: 0 14px; align-items: center; justify-content: space-between; }
    .standing > div { flex: auto; }
    .standing button { width: auto; }

    /* Beside a sign's card, the tally keeps just the survey and the boards. */
    main:has(.sign-card) .gives-way { display: none; }
    .sign-card:has(.notices, .also-stops) { max-height: min(var(--card-height), 304px); }

    /* The card grows upward, so a button on the right would put Take down under the finger that pinned. */
    .costliest { grid-template-columns: auto 1fr; gap: 2px 8px; font-size: 12px; }
    .costliest button { grid-area: 2 / 1; }
    .costliest .envelope { padding: 2px; }
    .costliest figure { display: flex; gap: 2px; align-items: center; justify-content: center; }
    .costliest .drawn { flex: none; width: 24px; margin: 0; }
  }
}

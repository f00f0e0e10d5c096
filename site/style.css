@import "stet/look";

@palette { color: #e9b872 }

:root {
  --font-heading: "Iowan Old Style", "Palatino Linotype", Palatino, Georgia, "Liberation Serif", serif;
  --ink: #15131b;
  --slate: #2c2a39;
  --chalk: #f4ecdd;
  --faded: #aaa3a8;
  --gold: #e9b872;
  --hairline: 1px solid rgb(244 236 221 / 0.09);
}

body { background: var(--ink) }

.studio {
  display: grid;
  grid-template: "masthead masthead masthead" auto "shelf main rules" minmax(0, 1fr) / auto minmax(0, 1fr) auto;
  height: 100dvh;
  min-height: 34rem;
  background: var(--ink);
  color: var(--chalk);
}

.masthead {
  grid-area: masthead;
  display: flex;
  align-items: center;
  gap: 0.25rem 1rem;
  min-height: 3.25rem;
  padding: 0.4rem 1.25rem;
  border-bottom: var(--hairline);
}

h1 { margin: 0; font-size: 1.45rem; font-weight: 500; letter-spacing: 0.01em }

main {
  grid-area: main;
  display: grid;
  grid-template: minmax(0, 1fr) auto / minmax(0, 1fr);
  background: radial-gradient(closest-side at 50% 44%, #201d2a, var(--ink) 125%);
}

.stage { position: relative }

.stage canvas {
  position: absolute;
  width: 100%;
  height: 100%;
  outline-offset: -3px;
  touch-action: none;
  user-select: none;
  -webkit-tap-highlight-color: transparent;
}

.aiming { cursor: pointer }

.masthead > p { margin: 0 0 0 auto }
.puzzle-name { display: flex; gap: 0 0.9rem; white-space: nowrap }
.progress { color: var(--faded); font-variant-numeric: tabular-nums }

.controls { display: grid; justify-items: center; gap: 0.5rem; padding: 0 1rem 1rem }

/* The height is fixed, so that the board doesn't move when the words change. */
.controls > p {
  display: grid;
  align-content: center;
  max-width: 44rem;
  height: 3.6rem;
  margin: 0;
  font-size: 0.95rem;
  line-height: 1.3;
  text-align: center;
  text-wrap: balance;
}

.buttons { display: flex; flex-wrap: wrap; align-items: center; justify-content: center; gap: 0.5rem 1rem }

.hint { min-width: 7.5rem }

#gallery { cursor: grab }
#gallery:active { cursor: grabbing }

.lamp { display: flex; align-items: center; gap: 0.5rem }
.lamp input { width: 8rem }

/*
 * The rules above lay out a large window, with the shelf, the board and the primer side by side. A
 * smaller one is either stacked or sideways, and never both. shelf.css and primer.css change at the
 * same sizes, and phones.tests tries a window on each side of them.
 */

/* Stacked: the shelf goes above the board, and the primer goes below it. */
@media (width <= 60rem) and ((height > 34rem) or (orientation: portrait)) {
  .studio {
    /* The masthead and the shelf take up about this much, on a touch screen. */
    --masthead-room: 3.55rem;
    --shelf-room: 4.45rem;
    --rest-of-screen: calc(100svh - var(--masthead-room) - var(--shelf-room));

    /* This is a board that's a little taller than the screen is wide, and the controls under it. */
    --most-needed: calc(110vw + 13rem);

    grid-template: "masthead" "shelf" "main" "rules" / minmax(0, 1fr);
    height: auto;
  }

  main { height: clamp(26rem, var(--rest-of-screen), var(--most-needed)) }

  /* At the bottom, a notice would cover the buttons under the board. */
  .toasts { --toasts-inset: 0.25rem 1rem auto auto }

  /* A narrow screen gives the title a row of its own, and the buttons two. */
  @media (width <= 36rem) {
    .studio { --masthead-room: 4.8rem }
    .masthead { flex-wrap: wrap; padding: 0.4rem 0.4rem 0.2rem 0.8rem }
    h1 { width: 100%; font-size: 1.15rem }
    .puzzle-name { flex: 1 }
    .controls { padding-inline: 0.6rem }
    .controls > p { height: 4.5rem; font-size: 0.875rem }
    .buttons { gap: 0.5rem }
    .tool-icons { order: 1; width: 100%; text-align: center }
  }

  /* A short screen hides the title, and gives the board all that it can. */
  @media (width <= 44rem) and (34rem < height <= 38rem) {
    .studio { --masthead-room: 2.85rem }
    .masthead { min-height: var(--masthead-room); padding-block: 0 }
    h1:has(~ .puzzle-name) { position: absolute; width: 1px; height: 1px; overflow: hidden; clip-path: inset(50%) }
    main { height: var(--rest-of-screen) }
    .controls { gap: 0.25rem }
    .buttons { row-gap: 0.25rem }

    /* With a mouse, this padding is kept to make up for the shelf's scroll bar. */
    @media (pointer: coarse) {
      .controls { padding-bottom: 0.25rem }
    }
  }
}

/* Sideways: the status line and the buttons go beside the board, and the primer goes below. */
@media (height <= 34rem) and (orientation: landscape) {
  .studio {
    --masthead-room: 2.9rem;
    --rest-of-screen: calc(100svh - var(--masthead-room));

    /* Beside the flat board, the controls give up some width to leave it `--board-width`. */
    --controls-width: 15.5rem;
    --least-controls-width: 13.25rem;
    --board-width: 19rem;

    grid-template:
      "masthead masthead" var(--masthead-room)
      "shelf main" var(--rest-of-screen)
      "rules rules" auto / auto minmax(0, 1fr);
    height: auto;
    min-height: 0;
  }

  .masthead { min-height: 0; padding: 0 0.4rem 0 0.8rem }
  h1 { font-size: 1.15rem }
  .puzzle-name { flex: none }
  main { grid-template: minmax(0, 1fr) / minmax(0, 1fr) var(--controls-width) }

  main:has(#bench) {
    grid-template-columns:
      minmax(0, 1fr)
      clamp(var(--least-controls-width), 100% - var(--board-width), var(--controls-width));
  }

  .controls { grid-template-columns: 100%; align-content: center; padding: 0 0.6rem 0 0 }
  .controls > p { height: 7rem; font-size: 0.875rem }
  .buttons { gap: 0.4rem; max-width: 100% }
  .tool-icons { display: flex; justify-content: center; width: 100% }
  .tool-icons button { flex-shrink: 1; min-width: 0 }
  .toasts { --toasts-inset: 0.25rem auto auto 0.25rem }
}

/* In either layout, the heading and the buttons close up as the window narrows. Neither layout sets
   any of these properties. */
@media (width <= 60rem) {
  .masthead { gap: 0.4rem }
  .puzzle-name { flex-direction: column; font-size: 0.8rem; line-height: 1.25 }

  @media (width <= 36rem) {
    .masthead { gap: 0 }
  }

  /* Buttons that have words lose their icons, so that the Sun's numbers have room. */
  @media (width < 22.5rem), (width <= 39rem) and (orientation: landscape) {
    :is(.masthead, .controls) button:not(.icon) svg { display: none }
    .masthead button:not(.icon) { padding-inline: 0.3rem }
    .hint { min-width: 6.5rem }
  }
}

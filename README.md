# The Hollow Block Mask

A logic puzzle on a canvas. Fill a mask with diamonds, and the picture rises into a relief of cubes
that you can rock, relight and watch turn inside out. There are seven masks, each of which makes as
many puzzles as you like. Your work is kept in the browser.

It's written in Stet, whose pages are experimental, and has been tried only in Chromium.

    stet run --watch    # serves the page, and prints its address
    stet test           # needs Node 22.15 or later, and Chromium
    stet prove
    stet release        # writes the site to site/dist

## How to play

- **Tap** between two triangles, or drag across them, to lay a diamond. Tap one to lift it, or drag
  from one to lift several.
- **The pencil**, or a right click, forbids a single pairing.
- **A tag** counts the light diamonds in its row or slanting column, on both sides of any hole.
- **A ringed number** is the depth of a corner. Along a diamond's edge, a step left, up-right or
  down-right goes 1 deeper. The same step across a diamond's middle comes 2 nearer. Count from the
  small numbers on the rim.
- **Hint** shows each pocket that can't pair off, and then a mistake or the next deduction, with its
  reason. The keys are listed on the page.

Once a mask is solved, drag it to rock it, and drag the lamp round it. A bulge that's lit from below
is shaded just like a hollow that's lit from above. Not everyone sees that unaided, so while the
lamp is low the relief is also drawn to move as the hollow would. The padlock holds the solid rigid,
and leaves the flip to your eyes.

## The rules that it keeps

These are proved, for calls that return:

- No triangle is ever in two diamonds, and no diamond crosses the outline. On a board that counts as
  solved, every triangle is in exactly one.
- Two diamonds have the same shade exactly when they lie in the same direction.
- No diamond lies on a pairing that a pencil mark forbids. Toggling one pairing changes no other.
  Which pairing a tap or a drag is meant for is only tested.
- A pocket in a hint is a true dead end. The board can't be filled unless a diamond is lifted or a
  mark is overruled.
- The steps of depth round any covered triangle add up to zero.
- A board counts as solved only if each count and depth, as measured, equals its clue. The counting
  and the measuring are only tested, and so is accepting a right answer.

These are only tested:

- No dead end is missed. On a small board, there's a pocket exactly when a plain search can't fill it.
- Every route to a corner gives it the same depth, even round the eyes, by the convention above.
- A puzzle has one answer, and hints lead to it with no guessing. That's tried on the first few
  puzzles of each mask.
- The relief's faces are true squares. The lamp relights them, and flips the relief when it's low.
- What the page draws and does: shades, marks, clues that turn red, interrupted gestures, undo,
  keys, saving and two tabs at once. These tests read colors and small numbers back from the
  canvas.

## The code

- `site/src/rules/` has no vars or views. Start with `grid` and `board`. `pockets` has the main
  proof, `logic` deduces moves, and `puzzle` uses it to choose the clues.
- `site/src/paint/` draws on the canvas.
- `site/src/` has the state, in `game`, and the views. `bench` is the flat board, and `gallery` is
  the relief.

A save holds a puzzle's number and not its clues, so a change to the puzzle maker changes the clues
of puzzles that are under way.

The page uses Stet's look, icons, dialog, tooltips, shortcuts and extra/undo. It leaves three parts
that might have fitted:

- extra/zoomable takes drags and the arrow keys, which here lay diamonds and move the cursor.
- Tabs always have one selected, but no mask is on a first visit. They also select on each arrow
  key, which would make a puzzle for every mask that's passed.
- Toasts go away by themselves, and a hint's words have to stay as long as its drawing does.

# The Hollow Block Mask

A logic puzzle on a canvas. Fill a mask with diamonds, and the picture rises into a relief of cubes
that you can rock, relight and watch turn inside out. There are seven masks, each with a book of
puzzles in three grades. Your work is kept in the browser.

It's written in Stet, whose pages are experimental, and has been tried only in Chromium.

    stet run --watch    # serves the page, and prints its address
    stet test --scripts # needs Node 22.15 or later, and Chromium
    stet prove
    stet release        # writes the site to site/dist

## The owner's decisions

- **A save holds its puzzle's number,** and not its clues. So a mask, grade and number stand for the
  same puzzle for good, and no number is skipped. Neither the makers nor Stet's random numbers may
  change that. The pins notice only if one of their puzzles changes.
- **There's no cap on depth clues.** In 1,500 Classic puzzles of each, the Pebble had up to 2 and
  the Sun up to 16. A Deep Sun has about 16, and has had up to 29.
- **The Pebble may repeat an answer.** It had 120 different ones in 1,500 puzzles.
- **Moving to another puzzle never asks,** since each one keeps its own work.
- **A Deep puzzle needn't call for looking ahead.** About a third of Deep Suns need none.
- **A reload opens the last puzzle that any tab used,** unless a link is still in the address.

These limits are accepted too:

- **The two seconds** in which a puzzle opens are promised for a desktop machine.
- **Another tab's move** on the puzzle ends Undo, even of Clear.
- **A pinch doesn't zoom,** and its first finger counts as a drag.
- **The shelf hides only** the answers to a mask's latest puzzle and the tab's own.
- **After a crash,** the page may open on an earlier puzzle or the welcome.
- **During a drag,** a tag's words give the count from before it.
- **A move that's refused,** in a tab that had missed another's work, brings no notice.
- **Saving a kept win** may write over a move that another tab makes in the same instant.
- **Neighboring rings may touch** in a desktop window that's about 570 pixels wide and under 545
  high.

## How to play

- **Tap** between two triangles, or drag across them, to lay a diamond. Tap one to lift it, or drag
  from one to lift several.
- **The pencil**, or a right click, forbids a single pairing. A mark is hidden while a diamond
  covers part of it, and comes back when that's lifted.
- **A tag** counts the light diamonds in its row or slanting column, on both sides of any hole.
  Point at one, or step through them with T, to see its line and what it has so far.
- **A ringed number** is the depth of a corner. Along a diamond's edge, a step left, up-right or
  down-right goes 1 deeper. The same step across a diamond's middle comes 2 nearer. Count from the
  small numbers on the rim.
- **Hint** shows each pocket that can't pair off, and then a mistake or the next deduction, with its
  reason. The keys are listed on the page.
- **Clear** always asks first, even on a solved board. It's one step, which can be undone until a
  reload, a change of puzzle or another tab's move on it.

The page measures depths along *routes*. A route starts at the rim, and follows the outline (holes
too), the edges and middles of laid diamonds, and edges that a pencil mark forbids a diamond to
cross. The depths *clash* when two routes give some corner different depths, and while they do,
**depths aren't measured**. Only the rim's numbers and the ringed clues are shown, every ring is
plain, and the status line says why, unless it has a hint, a refusal or a tag to speak of. That goes
for a drag that's under way too. A pocket without a clash hides nothing.

If the browser's graphics restart, the board or the relief comes back by itself.

Once a mask is solved, drag it to rock it, and drag the lamp round it. A bulge that's lit from below
is shaded just like a hollow that's lit from above. Not everyone sees that unaided, so while the
lamp is low the relief is also drawn to move as the hollow would. The padlock holds the solid rigid,
and leaves the flip to your eyes.

On a phone of 320 by 568 or larger, held either way, the board, the status line and the buttons are
in view together. Every count lies whole on its tag, and no number covers another. To that end, tags
stop shrinking on a small board, and hang further out. The smallest screens leave out the page's
title, or the icons of buttons that have words.

## Turning the board

**Turn**, or U, gives the flat board half a turn, and another turns it back. The outline, diamonds,
pencil marks, tags and rings turn together, and digits stay the right way up.

- Turning never changes the player's work, in any tab, and turning twice shows just what was there
  before. The same diamonds solve a puzzle either way up, and a tap lays the diamond that's drawn
  under the pointer.
- It isn't a move, so Undo and Redo pass over it, and it doesn't put a puzzle in the book. A hint
  stays through a turn, and so does a tag's line. A drag that's under way is dropped.
- The cursor stays on its triangle. The keys go by the screen. The cursor starts at the top left,
  where its row and triangle are counted from, and T goes down the rows and then across the columns.
- Words go by the screen too. A hint or the cursor calls a triangle upward if it's drawn so.
- The depth convention goes by the screen, so the rules' words and cube never change. A turned board
  shows each depth as the puzzle's least clue plus its greatest, minus that depth. The rim's numbers
  and the rings count as clues. That goes for the rim, the rings, **Show every depth**, and a hint's
  depths and words, which follow its blue line from the other end.
- It belongs to one tab, and isn't saved or put in a link. A reload or a change of puzzle sets the
  board upright. Clear, another tab's move and choosing the same puzzle again don't.
- The relief, the shelf and the book are always upright. **Lay flat** goes back to the board as the
  player had it.

## Grades, the book and links

A puzzle is a mask, a grade and a number from 1 to 999999. Each grade invents its own pictures.
Every puzzle has one answer, opens within two seconds on a desktop machine, and can be finished by
hints.

- **Gentle** has tags and at least one ring. Each step follows from one triangle, tag or line of
  depths, so Hint never has to try a diamond out.
- **Classic** is the puzzles that there were before grades.
- **Deep** has at least two tags and three rings. Take away any one ring, and a second picture meets
  all the remaining clues.

**Book** opens any puzzle of the current mask, by grade and number. It lists each one that has a
diamond or a pencil mark, or was ever solved, Gentle first and Deep last, by number. An entry shows
your own board and no more. Once solved, it keeps its check mark, even after Clear. **New puzzle**
and **Another puzzle** open the next number in the grade that the book doesn't list, going from
999999 round to 1.

**The shelf** opens a mask at its latest puzzle, which is the last that was opened or played. It
shows the mask by its portrait, or by another filling while the portrait is that puzzle's answer. A
win in any grade earns its check mark. Choosing the mask that a tab is already on leaves it on its
own puzzle, whose answer isn't shown either.

**Copy link** gives the page's address, ending like `?mask=skull&grade=deep&no=12`. That opens the
puzzle with the opener's own work, even on a first visit. Once you move on, a reload doesn't go back
to it. If a part is missing or wrong, the page opens as usual, and says so. An address with none of
the three parts isn't taken for a link. Extra slashes after the host make no difference.

## Saved work

Opening, playing or clearing one puzzle never changes another's work, in any tab. No tab is moved
off its puzzle by another. Tabs on the same puzzle share their work. If you move in one that hasn't
yet heard of the other's work on it, the move is dropped, and the other's work is shown.

Every save from before the book opens with all its work, which becomes that Classic puzzle's. Its
check marks stay on the shelf, but the book credits a win only if the saved board is solved. If it
was edited by hand to a number outside the range, that puzzle opens too, but no link can name it.

If storage is full, moves stay in play, and one notice says so until they've been saved. If it's
dismissed, it comes back at the next move that can't be saved. There's room for over 10,000 entries.

If another tab changes a puzzle on which this one has unsaved moves, the saved board stands. This
tab says "Another tab changed a puzzle, so your unsaved moves on it were lost." until that's
dismissed, whichever puzzle it's on. A win is always kept. It's saved at once if there's room, and
otherwise waits as a move does. An open tab puts a win back even if its entry has been removed from
storage.

If the page opens on a save that it can't read, it says so, until that's dismissed or a reload finds
a readable save. The next save sets the unread text aside under "progress.unread". An earlier
version's save that can't be read counts only when there's no newer one. If it's the newer one that
can't be read, a readable earlier one still opens, and the notice says that it did. A
puzzle's entry that can't be read is told of and set aside in the same way, and costs only that
puzzle's work.

## The rules that it keeps

### Proved

The proofs are about the rules behind the page. That the page uses those rules rightly, and draws
and says what they give, is only tested. So is that the code always finishes, without a panic.

- **Diamonds.** No triangle is ever in two, and none crosses the outline or lies on a pairing that a
  pencil mark forbids. On a solved board, every triangle is in exactly one. Two diamonds have the
  same shade exactly when they lie in the same direction.
- **Taps.** A tap puts a diamond or a pencil mark on a free pairing, or takes it off again. It
  changes no other pairing, and leaves a hidden mark as it is. What a drag does is only tested.
- **Tags.** A line's count is the number of light diamonds in it. Its tag turns red only if no more
  diamonds can mend the count, and fades only if none can spoil it.
- **Depths.** However a puzzle's mask is filled, the depths that are measured from the rim follow
  the convention above along every edge and across every diamond, even round the eyes. That's for
  steps on the screen and depths as they're shown, either way up. An upright board shows each depth
  as it is, and on a turned one the clues keep within the same range. A depth that's measured part
  way stays right if the board is then filled with nothing lifted and no mark overruled.
- **Clashes.** On any board at all, depths go unmeasured exactly when two routes clash. Otherwise
  just the corners that a route comes to are measured, each at the depth that every route gives it.
  A ring fades only if every route gives its number, and turns red only if they all give the same
  other number.
- **One answer.** Just one picture meets a puzzle's clues, for every mask, grade and number. A board
  counts as solved exactly when it has that picture's diamonds. Every puzzle has a tag and a ring.
- **Deep.** It has at least two tags and three rings. For each ring, another filling of the mask
  meets the rim's depths, every tag and every other ring.
- **The shelf.** A mask's picture isn't the answer to its latest puzzle, or to the tab's own. It's
  the usual portrait unless that would be one. Finding those puzzles is only tested.
- **Pockets.** Each one in a hint is a true dead end, in which triangles that point one way
  outnumber the neighbors that they can reach. None is missed, since all the bare triangles outside
  those pockets can be paired off at once. So if hints show no pocket, the board can be filled,
  though perhaps not so as to meet the clues.
- **Hints.** A diamond or a mark is called a mistake only if it goes against the answer. A step is
  offered only when there's no mistake. It settles something new, and the clues force it. The reason
  that's given for it is only tested.
- **Saving.** A board that's put in the book comes back with the same diamonds and marks. Saving one
  puzzle's work changes no other's, and never takes away a win. A move is refused, and changes
  nothing, exactly when the book's board differs from the one that it was made on. Taking up another
  tab's save gives its board, keeps either tab's win, and changes no other puzzle. It reports a loss
  exactly when this tab's board is neither the one that was saved before nor the new one. No two
  puzzles share a key in storage. Each board in an old save is made into an entry for that Classic
  puzzle. That work reaches the browser's storage, and comes back after a reload or in another tab,
  is only tested. So is that an old save's entries open, and that a loss brings its notice.
- **The book.** A mask's book lists a puzzle exactly when it has a diamond or a pencil mark, or was
  ever solved. **New puzzle** picks the first number after this one, in the same grade, that isn't
  listed, going round from 999999 to 1. No typed or linked number outside that range is accepted.
- **Turning.** A turn changes which way up the board is, and drops any drag. It leaves the puzzle,
  its diamonds and marks, what can be undone or redone, and the hints as they were, and neither
  reads nor writes storage. Either way up, an arrow key moves the cursor to a triangle that lies
  that way on the screen, if the mask has one. That it skips none is only tested.

### Checked on every call

The maker panics unless its picture fills the mask, has depths that fit every edge, and meets its
depth clues. The proofs about depths and the one answer start from that picture. A new mask whose
hole has more triangles pointing one way would fail here.

The Deep maker checks each try for its tags and rings, for a second picture for every ring, and that
deduction solves it from a blank board. It throws away a try that fails. That's why the claims about
Deep hold. That some try succeeds is only tested.

A hint panics if it has no move to offer on an unfinished board.

### Only tested

- Hints never run out before the mask is solved. The deductions are tried on the first twelve
  Classic puzzles of each mask and 150 of the Owl's, and hints from a muddle on the first four of
  each. Hints solve the first ten Gentle and Deep puzzles of each mask, from a blank board and from
  a muddle, and in the Gentle ones never try a diamond out.
- The two seconds have been measured only by hand, on a desktop machine. At least 5,000 puzzles of
  each mask and grade were timed as native code. The slowest, Deep Sun no. 776322, then took 0.6 s
  to open in Chromium, page load included.
- A hint's reason is true, and enough for its step, all through three Classic puzzles of each mask.
  Its words and its drawing are tried on examples. Doing as hints say leads to the answer.
- A pocket takes in no triangle that isn't to blame, and is shown in one piece. That's compared with
  a plain search of every group of triangles, on muddled patches of every mask.
- Routes follow just the lines that are named above, and a clash always has a pocket for Hint to
  show. That's compared with a plain walk, on careless boards of every mask. What the page shows
  during a clash is tried on examples.
- A number gives the puzzle that it always has. Fifteen of each mask and grade are pinned, and a
  game in the first version's save format is played to its end.
- The shelf's pictures are whole fillings, and are chosen by each mask's latest puzzle.
- A puzzle comes out of Wasm unchanged, and a save comes back from its JSON unchanged.
- The page tells a save which work it last saw, and takes up a save that it missed. Work is kept
  where it outlasts a crash, though killing the browser has only been tried by hand.
- Two tabs on two puzzles keep their moves, by turns or at once, heard or unheard. An old win is
  credited only to a solved board.
- The book's order, words, pictures and check marks, and its keys on a phone with 500 entries. Which
  typed numbers and links are refused. The layout on a phone, held either way.
- The notice of a failed save, after each kind of move, whether or not it had been dismissed.
- Three tabs that move at random, while storage fills and empties, lose no win and count every loss
  of unsaved moves. That the page tells of one is tried on examples.
- The notice of an unread save, for each state of the newer and the earlier save.
- No one press of a button loses work, and declining a question changes nothing.
- The grid lies on the screen as the proofs of the convention and the cursor take it to.
- Which pairing a tap or a drag is meant for, either way up.
- What a turned board shows and says, that two turns bring back what was there, and what sets it
  upright. Its numbers are read back on the Cat and the Sun, and a hint's on the Cat. Its cursor is
  compared with that on each mask redrawn upside down. The Pebble's answer is laid on it by taps,
  and solves it.
- The relief's faces are true squares. The lamp relights them, and flips the relief when it's low.
- What the page draws and does: shades, marks, each pocket in turn, clues that turn red, interrupted
  gestures, undo, keys, saving and two tabs at once. These tests read colors back from the canvas.
- Every tag that a mask could have holds its count, and is clear of other tags and of the numbers
  at corners, on canvases from the smallest up. The page gives no smaller one, in windows on each
  side of where its layout changes. Two Suns are read back on three small phones, either way up.
- Each screen's canvas comes back within two seconds when Chromium's GPU process has been restarted.
- Links work with extra slashes, at the top of a site or in a folder.
- The numbers on the canvas. Every count, ringed depth and rim depth is read back on one puzzle of
  each mask, and on a few puzzles so are the inner depths, a hint's and the relief's. Inner depths
  are read from -9 to 17, sign included. The reader has been tried only with DejaVu Sans as the
  system's font.

## The code

- `site/src/rules/` has no vars or views. Start with `grid` and `board`. `logic` deduces moves, and
  `puzzle` and its part `deep` use it to choose the clues. The main claims are in `pockets`,
  `depth`, `puzzle`, `hints` and `book`, and their lemmas are in `site/src/rules/proofs/`.
- `site/src/paint/` draws on the canvas. A board is always kept upright, and `layout` turns it on
  its way to the screen, and turns the pointer back. Its depths go through `rules/gauge`.
- `site/src/` has the state, in `game` and `saves`, and the views. `bench` is the flat board,
  `gallery` is the relief, and `contents` is the book.
- `test/` has scripts that drive the built site in Chromium, for what a page test can't do.

Before you change a puzzle maker, `logic` or the portraits, read the top of
`site/src/rules/workshop.tests`.

Work is saved in the storage area `:unsent`, with a key for each puzzle. "progress" there says which
puzzle each mask is at. It also holds the work from before the book, which stands in until that
puzzle is played again. The first versions used `:local`, which is read until there's a newer save,
and never written. So earlier versions can't see later work, and can't harm it.

The page uses Stet's look, icons, dialog, toasts, tooltips, shortcuts, list_keys and extra/undo. It
leaves these where they might have fitted:

- extra/zoomable takes drags and the arrow keys, which here lay diamonds and move the cursor.
- Tabs always have one selected, but no mask is on a first visit. They also select on each arrow
  key, which would make a puzzle for every mask that's passed.
- The book's list isn't an extra/data_table, since it has one fixed order and no columns. Each entry
  is a single button. The grades aren't tabs, since picking one changes no panel.
- `storage.records` lets the later of two saves win, so a tab that had missed a move would write
  over it.
- A hint isn't a toast, since its words have to come and go with its drawing.

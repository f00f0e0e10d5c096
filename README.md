# The Hollow Block Mask

This page is a logic puzzle. You fill the outline of a mask with diamonds, guided by a few numbers,
and the finished picture rises into a relief of cubes. You can then rock it, move its lamp, and
watch it turn inside out. There are seven masks, each with a book of puzzles in three grades, and
your work is kept in your browser.

It's written in Stet, whose pages are experimental, and it has been tried only in Chromium.

## Run it

You need Stet, and Node 22.15 or later. Run this in the project's folder, and open the address that
it prints.

    stet run --watch

## Play a first puzzle

1. Press **Start the first mask**. Pebble no. 1 opens, and its heading says "0 of 25 diamonds".
2. Find the ringed 0. It's the depth of that corner, which is one step down and to the right from
   the small 2 at the top. That step goes 1 deeper along a diamond's edge, but comes 2 nearer across
   a diamond's middle. So a diamond has to lie across it.
3. Tap the line from the 2 to the ring, between the third and fourth triangles of the top row. A
   light diamond appears, and the ring fades, since its depth is now right.
4. Press **Hint**. The status line under the board says "The blue triangle has only one neighbor
   left to pair with." Press **Do it**, and the heading says "2 of 25 diamonds".
5. Carry on by yourself, or with more hints. When the heading says "Solved", the picture rises.

## How to play

Two neighboring triangles make a *diamond*, whose direction makes it light, middle or dark. A puzzle
is solved when every triangle is in a diamond and every clue is met.

### The clues

A *tag* counts the light diamonds in its row or slanting column, on both sides of any hole. Point at
one, or step through them with T, to see its line and what it has so far. During a drag, its words
give the count from before the drag.

A *ring* gives the depth of a corner. Along a diamond's edge, a step left, up-right or down-right
goes 1 deeper. The same step across a diamond's middle comes 2 nearer. Count from the small numbers
on the *rim*, which is the mask's outer border.

The page measures depths along *routes*. A route starts at the rim. It follows the outline (holes
too), the edges and middles of laid diamonds, and edges that a pencil mark forbids a diamond to
cross. **Show every depth** numbers each corner that a route comes to.

The depths *clash* when two routes give some corner different depths, and while they do, they aren't
measured. Only the rim's numbers and the rings are shown, every ring is plain, and the status line
says why, unless it has a hint, a refusal or a tag to speak of. That goes for a drag that's under
way too.

### The moves

- **Tap** between two triangles, or drag across them, to lay a diamond. Tap one to lift it, or drag
  from one to lift several. A pinch doesn't zoom, and its first finger counts as a drag.
- **Pencil**, or a right click, forbids a single pairing. A mark is hidden while a diamond covers
  part of it, and comes back when that's lifted.
- **Hint** shows each *pocket*, which is a group of bare triangles that can no longer pair off. Then
  it shows a mistake or the next deduction, with its reason. A pocket without a clash hides no
  depths.
- **Clear** always asks first, even on a solved board. It's one step.
- **Undo** takes back any step, even Clear, until a reload, a change of puzzle or another tab's move
  on this one.

The keys are listed on the page.

### Turning the board

**Turn**, or U, gives the flat board half a turn, and a second turn shows just what was there
before. The outline, diamonds, pencil marks, tags and rings turn together, and digits stay the right
way up.

- Turning never changes your work, in any tab. The same diamonds solve a puzzle either way up, and a
  tap lays the diamond that's drawn under the pointer.
- It isn't a move, so Undo and Redo pass over it, and it doesn't put a puzzle in the book. A hint
  stays through a turn, and so does a tag's line. A drag that's under way is dropped.
- The keyboard's cursor stays on its triangle, and the keys go by the screen. The cursor starts at
  the top left, where its row and triangle are counted from, and T goes down the rows and then
  across the columns.
- Words go by the screen too. A hint or the cursor calls a triangle upward if it's drawn so.
- The rule for depths goes by the screen, so its words and its cube on the page never change. A
  turned board shows each depth as the puzzle's least clue plus its greatest, minus that depth. The
  rim's numbers and the rings count as clues. That goes for the rim, the rings, **Show every
  depth**, and a hint's depths and words, which follow its blue line from the other end.
- A turn belongs to one tab, and isn't saved or put in a link. A reload or a change of puzzle sets
  the board upright. Clear, another tab's move and choosing the same puzzle again don't.
- The relief and the small pictures of masks are always upright. **Lay flat** goes back from the
  relief to the board as you had it.

### The relief

Once a mask is solved, drag it to rock it, and drag the lamp round it. A bulge that's lit from below
is shaded just like a hollow that's lit from above. Not everyone sees that unaided, so while the
lamp is low the relief is also drawn to move as the hollow would. The padlock holds the solid rigid,
and leaves the flip to your eyes.

### Screens

On a phone of 320 by 568 or larger, held either way, the board, the status line and the buttons are
in view together. Every count lies whole on its tag, and no number covers another. To that end, tags
stop shrinking on a small board, and hang further out. The smallest screens leave out the page's
title, or the icons of buttons that have words. Neighboring rings may touch in a desktop window
that's about 570 pixels wide and under 545 high.

If the browser's graphics restart, the board or the relief comes back by itself.

## Choosing a puzzle

A puzzle is a mask, a grade and a number from 1 to 999999. Each has one answer, and can be finished
by hints. It opens within two seconds, though that's promised only for a desktop machine. Moving to
another puzzle never asks first, since each one keeps its own work.

### The grades

Each grade invents its own pictures.

- **Gentle** has tags and at least one ring. Each step follows from one triangle, tag or line of
  depths, so Hint never has to try a diamond out.
- **Classic** has the puzzles that there were before grades. On the later masks, you may have to
  look ahead.
- **Deep** has at least two tags and three rings. Take away any one ring, and a second picture meets
  all the remaining clues. It needn't call for looking ahead, and about a third of Deep Suns don't.

There's no cap on rings. In 1,500 Classic puzzles of each, the Pebble had up to 2 and the Sun
up to 16. A Deep Sun has about 16, and has had up to 29. The Pebble may repeat an answer, and had
120 different ones in 1,500 puzzles.

### The book

**Book** opens any puzzle of the current mask, by grade and number. It lists each one that has a
diamond or a pencil mark, or was ever solved, Gentle first and Deep last, by number. An entry shows
your own board and no more. Once solved, it keeps its check mark, even after Clear.

**New puzzle** and **Another puzzle** open the next number in the grade that the book doesn't list,
going from 999999 round to 1.

### The shelf

The *shelf* has a button for each mask. That opens the mask's *latest* puzzle, which is the last
that was opened or played. Choosing the mask that a tab is already on leaves it on its own puzzle. A
win in any grade earns the mask a check mark.

The shelf shows a mask by its usual portrait, or by another filling while the portrait is the answer
to the mask's latest puzzle or the tab's own. It hides the answer to no other puzzle.

### Links

**Copy link** gives the page's address, ending like `?mask=skull&grade=deep&no=12`. That opens the
puzzle with the opener's own work, even on a first visit. Once you move on, a reload doesn't go back
to it. If a part is missing or wrong, the page opens as usual, and says so. An address with none of
the three parts isn't taken for a link. Extra slashes after the host make no difference.

## Saved work

Each move is saved at once, and there's room for over 10,000 puzzles. Opening, playing or clearing
one puzzle never changes another's work, in any tab. A reload opens the last puzzle that any tab
used, unless a link is still in the address. After a crash, the page may open on an earlier puzzle
or on its welcome.

### When storage is full

Moves stay in play, and one notice says so until they've been saved. If it's dismissed, it comes
back at the next move that can't be saved.

### In several tabs

Tabs on the same puzzle share their work, and no tab is moved off its puzzle by another. If you move
in a tab that has missed another's work on that puzzle, the move is refused, and the other's work is
shown. A move that's refused brings no notice.

If another tab changes a puzzle on which this one has moves that couldn't be saved, the saved board
stands. This tab says "Another tab changed a puzzle, so your unsaved moves on it were lost." until
that's dismissed, whichever puzzle it's on.

A win is always kept, and an open tab puts one back even if its entry has been removed from storage.
It's saved at once if there's room, and otherwise waits as a move does. Saving a kept win may write
over a move that another tab makes in the same instant.

### Old saves

An *old save* is one from before there was a book, and holds one puzzle for each mask. It opens with
all its work, which becomes that Classic puzzle's. Its check marks stay on the shelf, but the book
credits a win only if the saved board is solved. If it was edited by hand to a number outside the
range, that puzzle opens too, but no link can name it.

### When a save can't be read

If the page opens on a save that it can't read, it says so, until that's dismissed or a reload finds
a readable save. The next save sets the unread text aside, under its key with ".unread" added, as in
"progress.unread". A puzzle's entry that can't be read costs only that puzzle's work.

A browser may hold an old save beside a newer one. If the old one can't be read, that counts only
when there's no newer one. If the newer one can't be read, a readable old one still opens, and the
notice says that it did.

## What is proved

The proofs are about the rules behind the page. That the page uses those rules rightly, and draws
and says what they give, is only tested. So is that the code always finishes, without a panic.

- **Diamonds.** No triangle is ever in two, and none crosses the outline or lies on a pairing that a
  pencil mark forbids. On a solved board, every triangle is in exactly one. Two diamonds have the
  same shade exactly when they lie in the same direction.
- **Taps.** A tap puts a diamond or a pencil mark on a free pairing, or takes it off again. It
  changes no other pairing, and leaves a hidden mark as it is. What a drag does is only tested.
- **Tags.** A line's count is the number of light diamonds in it. Its tag turns red only if no more
  diamonds can mend the count, and fades only if none can spoil it.
- **Depths.** However a puzzle's mask is filled, the depths that are measured from the rim follow
  the rule under "The clues" along every edge and across every diamond, even round the eyes. That's
  for steps on the screen and depths as they're shown, either way up. An upright board shows each
  depth as it is, and on a turned one the clues keep within the same range. A depth that's measured
  part way stays right if the board is then filled with nothing lifted and no mark overruled.
- **Clashes.** On any board at all, depths go unmeasured exactly when two routes clash. Otherwise
  just the corners that a route comes to are measured, each at the depth that every route gives it.
  A ring fades only if every route gives its number, and turns red only if they all give the same
  other number.
- **One answer.** Just one picture meets a puzzle's clues, for every mask, grade and number. A board
  counts as solved exactly when it has that picture's diamonds. Every puzzle has a tag and a ring.
- **Deep.** It has at least two tags and three rings. For each ring, another filling of the mask
  meets the rim's depths, every tag and every other ring.
- **The shelf.** A mask's picture isn't the answer to its latest puzzle, or to the tab's own. It's
  the usual portrait unless that would be one. Finding those puzzles is only tested.
- **Pockets.** Each one in a hint is a true dead end, in which triangles that point one way
  outnumber the neighbors that they can reach. None is missed, since all the bare triangles outside
  those pockets can be paired off at once. So if hints show no pocket, the board can be filled,
  though perhaps not so as to meet the clues.
- **Hints.** A diamond or a mark is called a mistake only if it goes against the answer. A step is
  offered only when there's no mistake. It settles something new, and the clues force it. The reason
  that's given for it is only tested.
- **Saving.** A board that's put in the book comes back with the same diamonds and marks. Saving one
  puzzle's work changes no other's, and never takes away a win. A move is refused, and changes
  nothing, exactly when the book's board differs from the one that it was made on. Taking up another
  tab's save gives its board, keeps either tab's win, and changes no other puzzle. It reports a loss
  exactly when this tab's board is neither the one that was saved before nor the new one. No two
  puzzles share a key in storage. Each board in an old save is made into an entry for that Classic
  puzzle. That work reaches the browser's storage, and comes back after a reload or in another tab,
  is only tested. So is that an old save's entries open, and that a loss brings its notice.
- **The book.** A mask's book lists a puzzle exactly when it has a diamond or a pencil mark, or was
  ever solved. **New puzzle** picks the first number after this one, in the same grade, that isn't
  listed, going round from 999999 to 1. No typed or linked number outside that range is accepted.
- **Turning.** A turn changes which way up the board is, and drops any drag. It leaves the puzzle,
  its diamonds and marks, what can be undone or redone, and the hints as they were, and neither
  reads nor writes storage. Either way up, an arrow key moves the cursor to a triangle that lies
  that way on the screen, if the mask has one. That it skips none is only tested.

## What is checked on every call

A maker panics unless its picture fills the mask, has depths that fit every edge, and meets its
depth clues. The proofs about depths and the one answer start from that picture. A new mask whose
hole has more triangles pointing one way would fail here.

The Deep maker checks each try for its tags and rings, for a second picture for every ring, and that
deduction solves it from a blank board. It throws away a try that fails. That's why the claims about
Deep hold. That some try succeeds is only tested.

A hint panics if it has no move to offer on an unfinished board.

## What is only tested

These are tested of the puzzles and hints:

- A number gives the puzzle that it always has. Fifteen of each mask and grade are pinned, and the
  pins notice a change only in one of those.
- The two seconds have been measured only by hand. At least 5,000 puzzles of each mask and grade
  were timed as native code. The slowest, Deep Sun no. 776322, then took 0.6 s to open in Chromium,
  page load included.
- A puzzle comes out of Wasm unchanged.
- Hints never run out before the mask is solved. The deductions are tried on the first twelve
  Classic puzzles of each mask and 150 of the Owl's, and hints from a muddle on the first four of
  each. Hints solve the first ten Gentle and Deep puzzles of each mask, from a blank board and from
  a muddle, and in the Gentle ones never try a diamond out.
- A hint's reason is true, and enough for its step, all through three Classic puzzles of each mask.
  Its words and its drawing are tried on examples. Doing as hints say leads to the answer.
- A pocket takes in no triangle that isn't to blame, and is shown in one piece. That's compared with
  a plain search of every group of triangles, on muddled patches of every mask.
- Routes follow just the lines that are named above, and a clash always has a pocket for Hint to
  show. That's compared with a plain walk, on careless boards of every mask. What the page shows
  during a clash is tried on examples.

These are tested of saving:

- A save comes back from its JSON unchanged, and a game in a real old save is played to its end. An
  old save's win is credited only to a solved board.
- The page tells a save which work it last saw, and takes up a save that it missed. Work is kept
  where it outlasts a crash, though killing the browser has only been tried by hand.
- Two tabs on two puzzles keep their moves, one after the other or at once, heard or unheard.
- Three tabs that move at random, while storage fills and empties, lose no win and record every loss
  of unsaved moves. That the page tells of one is tried on examples.
- The notice of a failed save comes after each kind of move, whether or not it had been dismissed.
- The notice of an unread save is tried for each state of the newer save and the old one.
- No one press of a button loses work, and declining a question changes nothing.

These are tested of the page:

- The first puzzle above plays as it's told.
- The tests read colors back from the canvas to check shades, marks, each pocket, clues that turn
  red, interrupted gestures, undo and keys.
- They read its numbers back too. Every count, ring and rim depth is read on one puzzle of each
  mask, and on a few puzzles so are the inner depths, a hint's and the relief's. Inner depths are
  read from -9 to 17, sign included. The reader has been tried only with DejaVu Sans as the system's
  font.
- The grid lies on the screen as the proofs about depths and the cursor take it to.
- A tap or a drag goes to the pairing that it's meant for, either way up.
- A turned board shows and says what it should, two turns bring back what was there, and the right
  things set it upright. Its numbers are read back on the Cat and the Sun, and a hint's on the Cat.
  Its cursor is compared with that on each mask redrawn upside down. The Pebble's answer is laid on
  it by taps, and solves it.
- The relief's faces are true squares. The lamp relights them, and flips the relief when it's low.
- The shelf's pictures are whole fillings, and are chosen by each mask's latest puzzle.
- The book has the right order, words, pictures and check marks, and its keys work on a phone with
  500 entries.
- Bad numbers and links are refused. Links work with extra slashes, at the top of a site or in a
  folder.
- Every tag that a mask could have holds its count, and is clear of other tags and of the numbers at
  corners, on canvases from the smallest up. The page gives no smaller one, and keeps its buttons in
  view, in windows on each side of where its layout changes. Two Suns are read back on three small
  phones, either way up.
- Each screen's canvas comes back within two seconds when Chromium's GPU process has been restarted.

## Working on the code

    stet test --scripts  # runs every test, and needs Chromium
    stet prove           # proves the claims
    stet release         # writes the site to site/dist

- `site/src/rules/` has no vars or views. Start with `grid` and `board`. `logic` deduces moves, and
  `puzzle` uses it in two makers, `gentle_and_classic` and `deep`. `grades` says how hard each grade
  is. The main claims are in `pockets`, `depth`, `puzzle`, `hints` and `book`, and their lemmas are
  in `site/src/rules/proofs/`.
- `site/src/paint/` draws on the canvas, with numbers of the sizes in `sizes`. A board is always
  kept upright, and `layout` turns it on its way to the screen, and turns the pointer back. Its
  depths go through `rules/gauge`.
- `site/src/` has the state and the views. `game` is the open puzzle. `saves` says when work is
  saved and shows the notices about that, and `archive` reads and writes each puzzle's entry.
  `bench` is the flat board, `gallery` is the relief, and `contents` is the book.
- The tests lie beside the code. Their helpers are in `player`, `reader`, `palette` and
  `rules/samples`. `test/` has scripts that drive the built site in Chromium, for what a page test
  can't do.

A save holds its puzzle's number, and not its clues. So a mask, grade and number stand for the same
puzzle for good, and no number is skipped. Neither the makers nor Stet's random numbers may change
that. Before you change a maker, `grades`, `logic` or the portraits, read the top of
`site/src/rules/workshop.tests`.

Work is saved in the storage area `:unsent`, with a key for each puzzle. The key "progress" has the
bookmarks, which say which puzzle each mask is at.

An old save is under "progress" too, and its work stands in until that puzzle is played again. Some
are in the area `:local`, which is read until there's a save in `:unsent`, and is never written. So
a page from before the book can't see today's work, and can't harm it. The code that's only for old
saves is in `rules/old_save`, or has `old_` in its name.

The page uses Stet's look, icons, dialog, toasts, tooltips, shortcuts, list_keys and extra/undo. It
leaves these where they might have fitted:

- extra/zoomable takes drags and the arrow keys, which here lay diamonds and move the cursor.
- Tabs always have one selected, but no mask is on a first visit. They also select on each arrow
  key, which would make a puzzle for every mask that's passed.
- The book's list isn't an extra/data_table, since it has one fixed order and no columns. Each entry
  is a single button. The grades aren't tabs, since picking one changes no panel.
- `storage.records` lets the later of two saves win, so a tab that had missed a move would write
  over it.
- A hint isn't a toast, since its words have to come and go with its drawing.

# Reviews

## 2027-01-09, of d1e29c8

Four bugs, none of them in turning the board or in the puzzles' rules.

### Bugs, worst first

**1. Once the notice of a failed save is dismissed, later work is lost without a word.**

- **Input.** Open Pebble no. 1, and fill the site's localStorage to its quota. Lay a diamond, and
  "Your changes couldn't be saved on this device." appears. Dismiss it. Solve the puzzle, and
  reload.
- **Right answer.** The page speaks up again when later moves can't be saved. README.md says, "If
  storage is full, moves stay in play, and the page says so until they've been saved."
- **What it did.** It said nothing more. The book listed the puzzle as "Solved", and the shelf gave
  it a check mark. After the reload it had "0 of 25 diamonds", and no check mark. Moving to the Cat
  and laying a diamond there brought no notice either.

**2. A link with a doubled slash after the host panics on every change of puzzle.**

- **Input.** Serve the built site from a server that takes `//` for `/`, and open
  `//?mask=skull&grade=deep&no=12` on it. Press "New puzzle", or choose the Cat.
- **Right answer.** Deep Skull no. 13 opens, or the Cat, as with one slash. The page accepted the
  link, and opened its puzzle.
- **What it did.** Each press panicked with "the page is on its site". The page said "Something went
  wrong.", and stayed on Deep Skull no. 12. With `//?mask=fox` it panicked as it opened, never said
  that the link doesn't name a puzzle, and then wouldn't open the Cat or the Owl. `/sub//?mask=…`
  works.

**3. On a small phone, the Sun's tags can't be read.**

- **Input.** Open Sun no. 1 at 320 by 568, with a pixel ratio of 2.
- **Right answer.** Each tag's count can be read, since the puzzle can't be solved without them.
- **What it did.** The board was 176 pixels high. The dark digits were larger than their tags, and
  the rim's numbers covered parts of them, so most tags were only specks. At 375 by 553 they're
  clipped but can mostly be made out, and at 360 by 700 they're clear. The same goes for Deep Sun
  no. 3 when it's turned.

**4. During a drag, a tag's words give the count from before the drag.**

- **Input.** On a blank Pebble no. 1, press on the last triangle of row 6, and drag left along the
  row onto its tag. Keep the button down.
- **Right answer.** "This row needs 2 light diamonds, and has 3." The row shows three, the tag is
  red, and the heading says "3 of 25 diamonds". README.md says that pointing at a tag shows "what it
  has so far".
- **What it did.** It said "This row needs 2 light diamonds, and has 0." It's right once the drag
  has ended.

### For the owner to decide

- **Should two seconds hold on a slow phone?** README.md says that it was measured only on a
  desktop. Deep Sun no. 776322 opened in 0.55 s here, in 2.2 s with Chromium's processor slowed four
  times, and in 3.2 s at six times.
- **Should another tab's move make Clear final?** With Owl no. 1 in two tabs, clear it in the first,
  and lay one diamond in the second. The first's Undo is then disabled, and the cleared work is
  gone. That keeps one tab from undoing another's move. But Clear's question and README.md both say
  that it can be undone until a reload or a change of puzzle.

### What was tried, and held

The page was built by `stet build`, and driven in Chromium. No real phone or other browser was used.

- 980 random steps on 14 puzzles, of every mask: taps, right clicks, turns, Undo, Redo, hints and
  tags. The saved board always matched a separate model. Two turns gave the same pixels, words and
  saves. Outside a clash, the depths that were drawn followed the page's wording, either way up.
  Hints then solved each puzzle while it was turned, and "Lay flat" came back turned.
- As native code, 750,000 puzzles were made, at least 4,000 of each mask and grade. None panicked,
  and the slowest took 0.22 s. Hints solved 93,000 of them from random boards. No Gentle hint tried
  a diamond out, and every clash had a pocket.
- Killing the browser 1.5 s after the last step lost no diamond, though the page came back on the
  mask before the last. A book of 10,001 Suns fit in storage, and the page stayed quick.
- Touch on a turned board, a drag that ends off the canvas, and the site in a subfolder. The buttons
  were in view at twelve window sizes, of which 740 by 280 was the tightest.

## 2027-01-09, a second look, of 3501f70

Two more bugs, neither in the puzzles' rules. The code hasn't changed since the review above, so its
four still stand.

### Bugs, worst first

**1. One move in another tab wipes out work that's waiting to be saved, and its win.**

- **Input.** Open a blank Pebble no. 1 in two tabs, and fill the site's localStorage to its quota.
  Solve the puzzle in the first tab, and leave its notice of a failed save up. Make room in storage.
  The second tab still shows a blank board. Lay one diamond there. Go back to the first, and press
  "Try again".
- **Right answer.** The solved board is kept, or at the least its win is, and the page says what was
  lost. README.md says, "If storage is full, moves stay in play, and the page says so until they've
  been saved", and that a solved puzzle keeps its check mark.
- **What it did.** The first tab went from "Solved" to "1 of 25 diamonds", with Undo disabled, and
  the shelf lost its check mark. "Try again" then took the notice away, as if the work had been
  saved, though storage had one diamond and no win. If the first tab has moved on to the Cat, the
  same is lost, and the only sign is that the check mark goes.

**2. The board vanishes when the browser's graphics restart.**

- **Input.** Open Owl no. 1 in Chromium with an accelerated canvas, and lay a few diamonds. Restart
  the GPU process, as a driver's reset does. Here that took the flags `--enable-gpu
  --use-gl=angle --use-angle=swiftshader --enable-unsafe-swiftshader --ignore-gpu-blocklist
  --enable-gpu-rasterization`, and then DevTools' `Browser.crashGpuProcess`.
- **Right answer.** The board comes back by itself, as the rest of the page does.
- **What it did.** The canvas was empty, with no outline, diamonds or clues, and was still so after
  30 s. The heading said "4 of 59 diamonds", and the status line said to tap between two triangles.
  A touch on the empty space laid a fifth diamond, at a place that the player couldn't see. No work
  is lost, and a key that changes the drawing, such as D, brings the board back.

### For the owner to decide

- **Should a pinch on the board zoom?** At 360 by 700, the Sun's triangles are 24 pixels wide.
  Spreading two fingers on a blank Sun no. 1 didn't zoom, and laid four diamonds under the first
  finger. One Undo lifts them.
- **Should the shelf hide the answer to a puzzle that's begun, but isn't the latest?** Lay three
  diamonds on Pebble no. 7, and press "New puzzle". The shelf goes back to the usual portrait, which
  is no. 7's answer. That it changes as no. 7 opens is a giveaway too. Nos. 16, 42, 86 and 179 have
  the same answer. README.md's "Proved" says "a puzzle that's under way", while its part on the
  shelf promises only the latest.
- **Should the page go back to the last puzzle after a crash?** On a first visit, lay nine diamonds
  on the Cat, wait 2 s, and kill the browser. The page reopens on its welcome, with "Start the first
  mask", as though nothing were saved. The diamonds are there once the Cat is chosen. README.md says
  that a reload opens the last puzzle that any tab used.

### What was tried, and held

The page was built by `stet build`, and driven in Chromium. No real phone or other browser was used.

- The clues that the canvas draws were given to a separate solver, for five random numbers of each
  mask and grade. All 105 puzzles had one answer, and each of the Deep ones' 286 rings was needed.
  Laying that answer by drags solved all 42 puzzles on which it was tried.
- Two versions from before the book were built and played, and this one opened their boards. A tab
  that's left open on 6304650 can't save once this version has, and says so. A tab on this version
  went on saving beside a later build.
- Storage blocked outright, Back after another tab's moves, and odd links. Closing the tab straight
  after a move, 25 times, and opening a link after a crash, lost nothing.
- Keys behind the book and Clear's question, Caps Lock, the number pad, and the cursor's walk over
  every triangle of every mask.
- Hints solved six large puzzles at 320 pixels wide. None took over 35 ms, or overflowed the status
  line. The relief at its steepest tilt, forced colors, and a book of 200 with larger type.

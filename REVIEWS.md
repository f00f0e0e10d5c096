# Reviews

## 2027-01-09, of d1e29c8

Four bugs, none of them in turning the board or in the puzzles' rules.

### Bugs, worst first

**1. Once the notice of a failed save is dismissed, later work is lost without a word.**

- **Input.** Open Pebble no. 1, and fill the site's localStorage to its quota. Lay a diamond, and
  "Your changes couldn't be saved on this device." appears. Dismiss it. Solve the puzzle, and
  reload.
- **Right answer.** The page speaks up again when later moves can't be saved. README.md says, "If
  storage is full, moves stay in play, and the page says so until they've been saved."
- **What it did.** It said nothing more. The book listed the puzzle as "Solved", and the shelf gave
  it a check mark. After the reload it had "0 of 25 diamonds", and no check mark. Moving to the Cat
  and laying a diamond there brought no notice either.

**2. A link with a doubled slash after the host panics on every change of puzzle.**

- **Input.** Serve the built site from a server that takes `//` for `/`, and open
  `//?mask=skull&grade=deep&no=12` on it. Press "New puzzle", or choose the Cat.
- **Right answer.** Deep Skull no. 13 opens, or the Cat, as with one slash. The page accepted the
  link, and opened its puzzle.
- **What it did.** Each press panicked with "the page is on its site". The page said "Something went
  wrong.", and stayed on Deep Skull no. 12. With `//?mask=fox` it panicked as it opened, never said
  that the link doesn't name a puzzle, and then wouldn't open the Cat or the Owl. `/sub//?mask=…`
  works.

**3. On a small phone, the Sun's tags can't be read.**

- **Input.** Open Sun no. 1 at 320 by 568, with a pixel ratio of 2.
- **Right answer.** Each tag's count can be read, since the puzzle can't be solved without them.
- **What it did.** The board was 176 pixels high. The dark digits were larger than their tags, and
  the rim's numbers covered parts of them, so most tags were only specks. At 375 by 553 they're
  clipped but can mostly be made out, and at 360 by 700 they're clear. The same goes for Deep Sun
  no. 3 when it's turned.

**4. During a drag, a tag's words give the count from before the drag.**

- **Input.** On a blank Pebble no. 1, press on the last triangle of row 6, and drag left along the
  row onto its tag. Keep the button down.
- **Right answer.** "This row needs 2 light diamonds, and has 3." The row shows three, the tag is
  red, and the heading says "3 of 25 diamonds". README.md says that pointing at a tag shows "what it
  has so far".
- **What it did.** It said "This row needs 2 light diamonds, and has 0." It's right once the drag
  has ended.

### For the owner to decide

- **Should two seconds hold on a slow phone?** README.md says that it was measured only on a
  desktop. Deep Sun no. 776322 opened in 0.55 s here, in 2.2 s with Chromium's processor slowed four
  times, and in 3.2 s at six times.
- **Should another tab's move make Clear final?** With Owl no. 1 in two tabs, clear it in the first,
  and lay one diamond in the second. The first's Undo is then disabled, and the cleared work is
  gone. That keeps one tab from undoing another's move. But Clear's question and README.md both say
  that it can be undone until a reload or a change of puzzle.

### What was tried, and held

The page was built by `stet build`, and driven in Chromium. No real phone or other browser was used.

- 980 random steps on 14 puzzles, of every mask: taps, right clicks, turns, Undo, Redo, hints and
  tags. The saved board always matched a separate model. Two turns gave the same pixels, words and
  saves. Outside a clash, the depths that were drawn followed the page's wording, either way up.
  Hints then solved each puzzle while it was turned, and "Lay flat" came back turned.
- As native code, 750,000 puzzles were made, at least 4,000 of each mask and grade. None panicked,
  and the slowest took 0.22 s. Hints solved 93,000 of them from random boards. No Gentle hint tried
  a diamond out, and every clash had a pocket.
- Killing the browser 1.5 s after the last step lost no diamond, though the page came back on the
  mask before the last. A book of 10,001 Suns fit in storage, and the page stayed quick.
- Touch on a turned board, a drag that ends off the canvas, and the site in a subfolder. The buttons
  were in view at twelve window sizes, of which 740 by 280 was the tightest.

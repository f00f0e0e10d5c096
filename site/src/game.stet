// The puzzle that's being worked on.
import storage
import extra/undo { History }
import ./rules/board { Board }
import ./rules/clues { Line }
import ./rules/depth
import ./rules/grid { Diamond }
import ./rules/hints { Hint }
import ./rules/masks { Mask }
import ./rules/plane { Point }
import ./rules/progress { Progress }
import ./rules/puzzle { Puzzle }
import ./rules/workshop
import ./rules/stroke { Stroke, Tool, toggle }

// Earlier versions saved here. This is only read, and stands in until the first save below.
live saved_before = storage.slot("progress", Progress {})

// The area `:unsent` outlasts a crash, in which `:local` loses its last minute.
live saved =
  storage.slot("progress", @saved_before.value, area: :unsent, on.outside_change: catch_up())

// This is how things stood when the page opened, so a later save doesn't change it.
pub var could_not_read_save =
  @saved.is_unreadable or (@saved.found is none and @saved_before.is_unreadable)

pub var has_begun = @saved.value.last_mask is not none
pub var mask = @saved.value.last_mask else Mask.pebble
pub var number = @saved.value.work_on(@mask).number
pub var board = @saved.value.work_on(@mask).board(@mask)
pub var history = History<Board>.new()
pub var tool = Tool.diamond
pub var shows_all_depths = false
pub var stroke: Stroke? = none

// A solved picture rises by itself, but the player may lay it flat again.
var is_laid_flat = false

// This is a diamond that the player just tried to lay over a pencil mark.
pub var refused: Diamond? = none

// This is the line whose tag the player is asking about, until there's something newer to say.
pub var studied: Line? = none

// The first of these is on show, and the rest are waiting their turn.
var offered: List<Hint> = []

pub live hint = @offered.first()
pub live puzzle = make_puzzle()
pub live shown_board = @stroke?.draft else @board
pub live depths = depth.measure(@shown_board, @puzzle.clues.rim)
pub live is_solved = @puzzle.clues.are_solved_by(@board)
pub live is_lifted = @is_solved and not @is_laid_flat
pub live won_masks = Mask.all.filter(mask => @saved.value.work_on(mask).is_won)

fn make_puzzle() -> Puzzle {
  (clues, diamonds) = workshop.make(@mask, @number, :classic)
  var answer = @mask.blank_board()
  for diamond in diamonds { answer.lay(diamond) }

  Puzzle { clues, answer }
}

// Which of its puzzles a mask is at, whether or not it's the one that's being played.
pub fn number_of(any_mask: Mask) -> Int {
  if any_mask == @mask { @number } else { @saved.value.work_on(any_mask).number }
}

pub fn choose(chosen: Mask) {
  @has_begun = true
  @saved.change(it => it.last_mask = chosen)
  if chosen == @mask { return }
  @mask = chosen
  catch_up()
}

// Takes up the saved work on this mask, if that isn't what's on the board already.
fn catch_up() {
  work = @saved.value.work_on(@mask)
  if work.number != @number or work.board(@mask) != @board { begin(work.number, work.board(@mask)) }
}

pub fn start_next_puzzle() {
  (next, blank) = (@number +% 1, @mask.blank_board())
  if save(next, blank, false) { begin(next, blank) }
}

fn begin(puzzle_number: Int, start: Board) {
  @number = puzzle_number
  @board = start
  @history.clear()
  settle()
}

pub fn lay_flat(is_flat: Bool) { @is_laid_flat = is_flat }

pub fn toggle_depths() { @shows_all_depths = not @shows_all_depths }

pub fn pick_tool(picked: Tool) { @tool = picked }

pub fn study(line: Line?) { @studied = line }

pub fn begin_stroke(used: Tool, point: Point) { @stroke = Stroke(@board, used, point) }

pub fn move_stroke(point: Point) {
  if edit @stroke is some(stroke) { stroke.move_to(point) }
}

pub fn drop_stroke() { @stroke = none }

pub fn end_stroke() {
  ended = @stroke.take() else return
  if ended.tap() is some((used, diamond)) { tap(used, diamond) } else { play(ended.draft) }
}

pub fn tap(used: Tool, diamond: Diamond) {
  var changed = copy @board
  toggle(edit changed, used, diamond)
  @studied = none
  play(changed)
  if used == :diamond and @board.shows_mark(diamond) { @refused = diamond }
}

// Shows a hint, or goes on from a pocket to the next hint, or makes the move that's on show.
pub fn advance_hint() {
  @stroke = none
  @refused = none
  @studied = none
  match @hint {
    none => @offered = hints.for_board(@puzzle, @board)
    some(:pocket(_)) => _ = @offered.remove(0)
    some(hint) => {
      var changed = copy @board
      hint.apply(edit changed)
      play(changed)
    }
  }
}

pub fn clear() { play(@mask.blank_board()) }

pub fn go_back() {
  var earlier = copy @board
  if @history.undo(edit earlier) { move_to(earlier) }
}

pub fn go_forward() {
  var later = copy @board
  if @history.redo(edit later) { move_to(later) }
}

// Makes a change as one step that can be undone.
fn play(changed: Board) {
  if changed == @board { return }
  @history.record(@board)
  move_to(changed)
}

fn move_to(changed: Board) {
  if not save(@number, changed, @puzzle.clues.are_solved_by(changed)) { return }
  @board = changed
  settle()
}

// Drops everything that was about the board as it stood before.
fn settle() {
  @stroke = none
  @refused = none
  @studied = none
  @offered = []
  @is_laid_flat = false
}

// A change is saved before it's shown, since saving may bring news from another tab. If that tab
// has worked on this mask, the change is refused, and that tab's work is taken up instead.
fn save(puzzle_number: Int, changed: Board, is_won: Bool) -> Bool {
  (kept_mask, seen) = (@mask, @saved.value.work_on(@mask))
  if @saved.change(it => it.keep(kept_mask, seen, puzzle_number, changed, is_won)) { return true }
  work = @saved.value.work_on(@mask)
  begin(work.number, work.board(@mask))
  false
}

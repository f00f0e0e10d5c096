// The puzzle that's being worked on.
import storage
import extra/undo { History }
import ./links
import ./rules/board { Board }
import ./rules/clues { Line }
import ./rules/depth
import ./rules/facing { Facing }
import ./rules/gauge { Gauge }
import ./rules/grid { Diamond }
import ./rules/hints { Hint }
import ./rules/ids { PuzzleId }
import ./rules/masks { Mask }
import ./rules/plane { Point }
import ./rules/puzzle { Puzzle }
import ./rules/workshop
import ./rules/stroke { Stroke, Tool, toggle }
import ./saves

live other_tabs = storage.watch("", on.outside_change: catch_up())

pub var has_begun = links.followed() is not none or saves.last_mask is not none
pub var id = links.followed() else saves.latest_of(saves.last_mask else Mask.pebble)
pub var board = saves.book.board(@id)
pub var history = History<Board>.new()
pub var tool = Tool.diamond
pub var shows_all_depths = false
pub var facing = Facing.upright
pub var stroke: Stroke? = none

// A solved picture rises by itself, but the player may lay it flat again.
var is_laid_flat = false

// This is a diamond that the player just tried to lay over a pencil mark.
pub var refused: Diamond? = none

// This is the line whose tag the player is asking about, until there's something newer to say.
pub var studied: Line? = none

// The first of these is on show, and the rest come after it.
var offered: List<Hint> = []

pub live mask = @id.mask
pub live hint = @offered.first()
pub live puzzle = make_puzzle()
pub live shown_board = @stroke?.draft else @board
pub live depths = depth.measure(@shown_board, @puzzle.clues.rim)
pub live gauge = Gauge(@puzzle.clues, @facing)
pub live is_solved = @puzzle.clues.are_solved_by(@board)
pub live is_lifted = @is_solved and not @is_laid_flat

fn make_puzzle() -> Puzzle {
  (clues, diamonds) = workshop.make(@mask, @id.number, @id.grade)
  Puzzle { clues, answer: @mask.board_with(diamonds: diamonds) }
}

// A mask's latest puzzle, and this tab's own if another tab has since opened a different one.
pub fn under_way(any_mask: Mask) -> List<PuzzleId> {
  latest = saves.latest_of(any_mask)
  if any_mask == @mask and latest != @id { [latest, @id] } else { [latest] }
}

pub fn choose(chosen: Mask) {
  catch_up()
  open(if @has_begun and chosen == @mask { @id } else { saves.latest_of(chosen) })
}

pub fn start_next_puzzle() {
  catch_up()
  open(saves.book.next_after(@id))
}

pub fn open(opened: PuzzleId) {
  if opened != @id {
    links.forget()
    @id = opened
    @facing = :upright
    begin(saves.book.board(opened))
  }

  save()
}

// Once a puzzle has a bookmark, the welcome is over. Saving may bring news from another tab.
pub fn save() {
  @has_begun = true
  saves.save(@id)
  catch_up()
}

// Takes up the saved work on this puzzle, if that isn't what's on the board already.
pub fn catch_up() {
  saves.read_again()
  kept = saves.book.board(@id)
  if kept != @board { begin(kept) }
}

fn begin(start: Board) {
  @board = start
  @history.clear()
  settle()
}

pub fn lay_flat(is_flat: Bool) { @is_laid_flat = is_flat }

pub fn toggle_depths() { @shows_all_depths = not @shows_all_depths }

// A drag is dropped, since the pointer is now over another part of the board.
pub fn turn_board() {
  claim @facing != old @facing and @stroke is none
  claim @id == old @id and identical(@board, old @board)
  claim identical(@history, old @history) and identical(@offered, old @offered)

  // Other tabs hear of this one only through storage.
  claim never uses Storage

  @facing = @facing.after_a_turn()
  drop_stroke()
}

pub fn pick_tool(picked: Tool) { @tool = picked }

pub fn study(line: Line?) { @studied = line }

pub fn begin_stroke(used: Tool, point: Point) { @stroke = Stroke(@board, used, point) }

pub fn move_stroke(point: Point) {
  if edit @stroke is some(stroke) { stroke.move_to(point) }
}

pub fn drop_stroke() { @stroke = none }

pub fn end_stroke() {
  ended = @stroke.take() else return
  if ended.tap() is some((used, diamond)) { tap(used, diamond) } else { play(ended.draft) }
}

pub fn tap(used: Tool, diamond: Diamond) {
  var changed = copy @board
  toggle(edit changed, used, diamond)
  @studied = none
  play(changed)
  if used == :diamond and @board.shows_mark(diamond) { @refused = diamond }
}

// Shows a hint, or goes on from a pocket to the next hint, or makes the move that's on show.
pub fn advance_hint() {
  @stroke = none
  @refused = none
  @studied = none
  match @hint {
    none => @offered = hints.for_board(@puzzle, @board)
    some(:pocket(_)) => _ = @offered.remove(0)
    some(hint) => {
      var changed = copy @board
      hint.apply(edit changed)
      play(changed)
    }
  }
}

pub fn clear() { play(@mask.blank_board()) }

pub fn go_back() {
  var earlier = copy @board
  if @history.undo(edit earlier) { move_to(earlier) }
}

pub fn go_forward() {
  var later = copy @board
  if @history.redo(edit later) { move_to(later) }
}

// Makes a change as one step that can be undone.
fn play(changed: Board) {
  if changed == @board { return }
  @history.record(@board)
  move_to(changed)
}

// A change is saved before it's shown, since saving may bring news from another tab. If that tab
// has worked on this puzzle, the change is refused, and that tab's work is taken up instead.
fn move_to(changed: Board) {
  if not saves.keep(@id, @board, changed, @puzzle.clues.are_solved_by(changed)) {
    return catch_up()
  }

  @board = changed
  settle()
}

// Drops everything that was about the board as it stood before.
fn settle() {
  @stroke = none
  @refused = none
  @studied = none
  @offered = []
  @is_laid_flat = false
}

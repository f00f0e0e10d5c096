// The puzzle that's being worked on.
import extra/undo { History }
import ./rules/board { Board }
import ./rules/grid { Diamond }
import ./rules/hints { Hint }
import ./rules/masks { Mask }
import ./rules/plane { Point }
import ./rules/puzzle { Puzzle }
import ./rules/stroke { Stroke, Tool, toggle }

pub var mask = Mask.pebble
pub var board = Mask.pebble.blank_board()
pub var history = History<Board>.new()
pub var tool = Tool.diamond
pub var stroke: Stroke? = none

// This is a diamond that the player just tried to lay over a pencil mark.
pub var refused: Diamond? = none

// The first of these is on show, and the rest are waiting their turn.
var offered: List<Hint> = []

pub live hint = @offered.first()
pub live puzzle = Puzzle(@mask, 1)
pub live shown_board = @stroke?.draft else @board
pub live is_solved = @puzzle.clues.are_solved_by(@board)

pub fn pick_tool(picked: Tool) { @tool = picked }

pub fn begin_stroke(used: Tool, point: Point) { @stroke = Stroke(@board, used, point) }

pub fn move_stroke(point: Point) {
  if edit @stroke is some(stroke) { stroke.move_to(point) }
}

pub fn drop_stroke() { @stroke = none }

pub fn end_stroke() {
  ended = @stroke.take() else return
  if ended.tap() is some((used, diamond)) { tap(used, diamond) } else { play(ended.draft) }
}

pub fn tap(used: Tool, diamond: Diamond) {
  var changed = copy @board
  toggle(edit changed, used, diamond)
  play(changed)
  if used == :diamond and @board.marks.has(diamond) { @refused = diamond }
}

// Shows a hint, or goes on from a pocket to the next hint, or makes the move that's on show.
pub fn advance_hint() {
  @stroke = none
  @refused = none
  match @hint {
    none => @offered = hints.for_board(@puzzle, @board)
    some(:pocket(_)) => _ = @offered.remove(0)
    some(hint) => {
      var changed = copy @board
      hint.apply(edit changed)
      play(changed)
    }
  }
}

pub fn clear() { play(@mask.blank_board()) }

pub fn go_back() {
  if @history.undo(edit @board) { after_change() }
}

pub fn go_forward() {
  if @history.redo(edit @board) { after_change() }
}

// Makes a change as one step that can be undone.
fn play(changed: Board) {
  if changed == @board { return }
  @history.record(@board)
  @board = changed
  after_change()
}

fn after_change() {
  @stroke = none
  @refused = none
  @offered = []
}

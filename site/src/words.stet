// The sentences under the board and in the book, and the page's notices.
import ./rules/board { Board }
import ./rules/clues { Line }
import ./rules/cursor { reading_order }
import ./rules/facing { Facing }
import ./rules/gauge { Gauge }
import ./rules/grades { Grade }
import ./rules/grid { Triangle }
import ./rules/hints { Hint }
import ./rules/pockets { Pocket }
import ./rules/stroke { Tool }
import ./rules/tallies { Run, Tally }

pub const refusal = "Your pencil mark forbids that diamond. Tap it with the pencil to rub it out."
pub const clash = "Depths can't be measured while a pocket can't pair off. Hint will show it."
pub const unread_save = "Your saved work couldn't be read, so the page has started afresh."
pub const older_save = "Your latest work couldn't be read, so an older save was opened."
pub const unread_puzzle = "Your work on a puzzle couldn't be read, so that one has started afresh."
pub const failed_save = "Your changes couldn't be saved on this device."
pub const lost_moves = "Another tab changed a puzzle, so your unsaved moves on it were lost."
pub const bad_number = "Enter a number from 1 to 999999."
pub const bad_link = "That link doesn't name a puzzle."
pub const link_copied = "The link is copied."
pub const link_not_copied = "This browser wouldn't copy the link, which is"
pub const success = "Solved. Every triangle is paired, and every clue is met."

pub table about_grade(grade: Grade) -> Str {
  :gentle  => "Each step follows from one triangle, tag or line of depths."
  :classic => "On the later masks, you may have to look ahead."
  :deep    => "There are few tags, and every ring is needed."
}

pub fn progress(board: Board, is_solved: Bool) -> Text {
  if is_solved { return "Solved" }
  "{board.diamonds().size} of {board.outline.size / 2} diamonds"
}

pub fn advice(board: Board, tool: Tool) -> Str {
  if board.is_full() {
    return "Every triangle is paired, but the clues in red aren't met."
  }

  match tool {
    :diamond =>
      "Tap between two triangles, or drag across them, to lay a diamond. Tap it again to lift it."
    :pencil => "Tap between two triangles to forbid their pairing. Tap again to rub the mark out."
  }
}

pub fn about_triangle(triangle: Triangle, board: Board, facing: Facing) -> Text {
  triangles = reading_order(board, facing)
  rows_down = (triangle.row - triangles[0].row).abs()
  row = triangles.filter(other => other.row == triangle.row)
  place = row.find(triangle) else panic("the cursor stays inside the mask")
  state = board.shades.get(triangle)?.name else "bare"
  pointing = facing.on_screen(triangle.pointing)
  "Row {rows_down + 1}, triangle {place + 1}, pointing {pointing.name}, {state}."
}

pub fn about_count(line: Line, wanted: Int, board: Board) -> Text {
  "{needs(line, wanted)}, and has {line.light_count(board)}."
}

fn needs(line: Line, wanted: Int) -> Text {
  "This {name_of(line)} needs {wanted.with_noun("light diamond", "light diamonds")}"
}

fn name_of(line: Line) -> Str {
  if line is :row(_) { "row" } else { "slanting column" }
}

pub fn about_hint(hint: Hint, gauge: Gauge) -> Text {
  match hint {
    :pocket(pocket) => about_pocket(pocket, gauge.facing)
    :wrong_diamond(_) => "The outlined diamond isn't part of the answer. Lift it."
    :wrong_mark(_) => "The outlined pencil mark forbids a diamond that you'll need. Rub it out."
    :step(:lay(tally, _)) => why_lay(tally, gauge)
    :step(:forbid(tally, _)) => why_forbid(tally, gauge)
    :step(:rule_out(_, forced, broken)) => why_rule_out(forced.size, broken)
  }
}

fn about_pocket(pocket: Pocket, facing: Facing) -> Text {
  points_up = pocket.crowd.any(triangle => facing.on_screen(triangle.pointing) == :up)
  (many, few) = if points_up { ("upward", "downward") } else { ("downward", "upward") }
  if pocket.partners.is_empty() {
    return "This {many} triangle has no {few} one left to pair with."
  }

  partners = pocket.partners.size.with_noun("{few} one", "{few} ones")
  "This pocket can't pair off. Its {pocket.crowd.size} {many} triangles can reach only {partners}."
}

fn why_lay(tally: Tally, gauge: Gauge) -> Text {
  match tally.source {
    :triangle(_) => "The blue triangle has only one neighbor left to pair with."
    :line(line) => "{needs(line, tally.wanted)}, and has only just room."
    :run(run) => "{about_run(gauge.shown_run(run), tally)} There's only just room."
  }
}

fn why_forbid(tally: Tally, gauge: Gauge) -> Text {
  reason = match tally.source {
    :triangle(_) => "This triangle is already paired."
    :line(line) if tally.wanted == 0 => "This {name_of(line)} takes no light diamonds."
    :line(line) => "This {name_of(line)} has all the light diamonds that it needs."
    :run(run) => about_run(gauge.shown_run(run), tally)
  }

  "{reason} Pencil in each blue cross."
}

fn about_run(run: Run, tally: Tally) -> Text {
  unbroken = run.from_depth + tally.diamonds.size
  start = "Plain edges would take the blue line from depth {run.from_depth} to {unbroken}"
  if tally.wanted == 0 { return "{start}, which is right, so no diamond crosses it." }
  crossing = tally.wanted.with_noun("diamond crosses", "diamonds cross")
  "{start}. It ends at {run.to_depth}, so {crossing} it."
}

fn why_rule_out(forced: Int, broken: Tally) -> Text {
  harm = match broken.source {
    :triangle(_) => "strand the red triangle"
    :line(line) => "spoil the count of the red {name_of(line)}"
    :run(_) => "spoil the depths along the red line"
  }

  knock_on = if forced == 0 { "" } else { "force {forced} more, and " }
  "The diamond in blue would {knock_on}{harm}. Pencil it out."
}

// The sentences under the board.
import ./rules/board { Board }
import ./rules/clues { Line }
import ./rules/stroke { Tool }

pub const refusal = "Your pencil mark forbids that diamond. Tap it with the pencil to rub it out."

pub fn advice(board: Board, tool: Tool) -> Str {
  if board.is_full() {
    return "Every triangle is paired, but the clues in red aren't met."
  }

  match tool {
    :diamond =>
      "Tap between two triangles, or drag across them, to lay a diamond. Tap it again to lift it."
    :pencil => "Tap between two triangles to forbid their pairing. Tap again to rub the mark out."
  }
}

pub fn about_count(line: Line, wanted: Int, board: Board) -> Text {
  "This {name_of(line)} needs {wanted.with_noun("light diamond", "light diamonds")}, and has {line.light_count(board)}."
}

fn name_of(line: Line) -> Str {
  if line is :row(_) { "row" } else { "slanting column" }
}

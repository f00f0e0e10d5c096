// Playing by keyboard.
import widgets/shortcuts { Command }
import ./game
import ./rules/cursor { Direction, moved, next_line, reading_order }
import ./rules/grid { Shade, Triangle }

type Action =
  | move(Direction)
  | pair(Shade)
  | switch_tool
  | tag(is_backward: Bool)
  | hint
  | depths
  | turn
  | undo
  | redo

const commands: List<Command<Action>> = [
  Command { id: :move(:left), label: "Move left", keys: "left" },
  Command { id: :move(:right), label: "Move right", keys: "right" },
  Command { id: :move(:up), label: "Move up", keys: "up" },
  Command { id: :move(:down), label: "Move down", keys: "down" },
  Command { id: :pair(:light), label: "Light diamond", keys: "1" },
  Command { id: :pair(:middle), label: "Middle diamond", keys: "2" },
  Command { id: :pair(:dark), label: "Dark diamond", keys: "3" },
  Command { id: :switch_tool, label: "Pencil on or off", keys: "p" },
  Command { id: :tag(false), label: "Next tag", keys: "t" },
  Command { id: :tag(true), label: "Previous tag", keys: "shift+t" },
  Command { id: :hint, label: "Hint", keys: "h" },
  Command { id: :depths, label: "Show every depth", keys: "d" },
  Command { id: :turn, label: "Turn", keys: "u" },
  Command { id: :undo, label: "Undo", keys: "mod+z" },
  Command { id: :redo, label: "Redo", keys: "mod+shift+z" },
]

var listener = shortcuts.Listener()
var last_chosen: Triangle? = none

// The cursor only shows once a key has called for it, and only on a mask that has its triangle.
pub live chosen = if @last_chosen is some(triangle) and game.board.outline.has(triangle) {
  @last_chosen
} else {
  none
}

pub fn hide_cursor() { @last_chosen = none }

pub fn press(event: KeyEvent) {
  pressed = @listener.press(event, commands) else return
  match pressed {
    :move(direction) => move(direction)
    :pair(shade) => if @chosen is some(triangle) { game.tap(game.tool, triangle.diamond(shade)) }
    :switch_tool => game.pick_tool(if game.tool == :pencil { :diamond } else { :pencil })
    :tag(is_backward) => {
      game.study(next_line(game.puzzle.clues, game.facing, game.studied, is_backward))
    }
    :hint => game.advance_hint()
    :depths => game.toggle_depths()
    :turn => game.turn_board()
    :undo => game.go_back()
    :redo => game.go_forward()
  }
}

fn move(direction: Direction) {
  @last_chosen = match @chosen {
    some(triangle) => moved(game.board, game.facing, triangle, direction)
    none => reading_order(game.board, game.facing)[0]
  }
}

pub view KeyList() { <shortcuts.Sheet commands={commands}/> }

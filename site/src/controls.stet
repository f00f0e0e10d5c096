// The status line and the buttons under the board.
import icons { Icon }
import widgets/dialog
import ./game
import ./words

live status = status_text()

fn status_text() -> Text {
  if game.studied is some(line) {
    return words.about_count(line, game.puzzle.clues.light_counts[line], game.board)
  }

  if game.refused is not none { return words.refusal }
  if game.hint is some(hint) { return words.about_hint(hint, game.gauge) }
  if game.is_solved { return words.success }
  if game.depths is none { return words.clash }
  words.advice(game.board, game.tool)
}

fn clear_board() {
  detail =
    "Undo can bring your diamonds and pencil marks back, until you reload or leave this puzzle."
  if await dialog.confirm("Clear this mask?", detail: detail, accept: "Clear the board") {
    game.clear()
  }
}

pub view Controls() {
  <div class="controls">
    <p role="status">{@status}</p>
    <div class="buttons">
      <div class="segmented" role="group" aria-label="Tool">
        <button aria-pressed={game.tool == :diamond} on.click={game.pick_tool(:diamond)}>
          <Icon name={icons.diamond}/>"Diamond"
        </button>
        <button
          aria-pressed={game.tool == :pencil}
          data-tip="A right click uses the pencil too"
          on.click={game.pick_tool(:pencil)}
        >
          <Icon name={icons.pencil}/>"Pencil"
        </button>
      </div>
      <div class="tool-icons">
        <IconButton
          label="Undo"
          icon={icons.undo_2}
          disabled={not game.history.can_undo()}
          on.click={game.go_back()}
        />
        <IconButton
          label="Redo"
          icon={icons.redo_2}
          disabled={not game.history.can_redo()}
          on.click={game.go_forward()}
        />
        <IconButton
          label="Clear"
          icon={icons.eraser}
          disabled={game.board.is_blank()}
          on.click={await clear_board()}
        />
        <IconButton
          label="Show every depth"
          icon={icons.ruler}
          aria-pressed={game.shows_all_depths}
          on.click={game.toggle_depths()}
        />
        <IconButton
          label="Turn"
          icon={icons.rotate_cw_square}
          aria-pressed={game.facing == :turned}
          on.click={game.turn_board()}
        />
      </div>
      if game.is_solved {
        <button class="primary hint" on.click={game.lay_flat(false)}>
          <Icon name={icons.box}/>"Lift"
        </button>
      } else {
        <HintButton/>
      }
    </div>
  </div>
}

// One button asks for a hint, goes on to the next, and makes the move that a hint suggests.
view HintButton() {
  <button class="hint" class.primary={game.hint is not none} on.click={game.advance_hint()}>
    <Icon name={icons.lightbulb}/>
    match game.hint {
      none => "Hint"
      some(:pocket(_)) => "Next hint"
      else => "Do it"
    }
  </button>
}

pub view IconButton(label: Str, icon: icons.Drawing, ...button) {
  <button class="ghost icon" aria-label={label} data-tip={label} ...><Icon name={icon}/></button>
}

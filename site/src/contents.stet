// The current mask's book, in which a player finds a puzzle.
import icons { Icon }
import widgets/dialog
import widgets/list_keys
import ./figures { BoardFigure }
import ./game
import ./paint/colors
import ./rules/book { Entry }
import ./rules/grades { Grade }
import ./rules/ids { PuzzleId, read_number }
import ./saves
import ./words

pub view BookButton() {
  var is_open = false

  fn open_book() {
    game.catch_up()
    @is_open = true
  }

  fn choose(id: PuzzleId) {
    @is_open = false
    game.open(id)
    game.lay_flat(false)
  }

  <button class="ghost" on.click={open_book()}><Icon name={icons.book_open}/>"Book"</button>
  if @is_open {
    <dialog.Dialog class="book" aria-labelledby="book-title" on.close={@is_open = false}>
      <header>
        <h2 id="book-title">"The {game.mask.title}'s book"</h2>
        <button class="ghost icon" aria-label="Close" on.click={@is_open = false}>
          <Icon name={icons.x}/>
        </button>
      </header>
      <Finder on.choose={choose(value)}/>
      <Contents on.choose={choose(value)}/>
    </dialog.Dialog>
  }
}

view Finder(on.choose: PuzzleId) {
  var grade = game.id.grade
  var typed = ""
  var is_refused = false

  fn submit() {
    if read_number(@typed.trim()) is some(number) {
      on.choose(PuzzleId { mask: game.mask, grade: @grade, number })
    } else {
      @is_refused = true
      Window.focus("number")
    }
  }

  <form on.submit={submit()}>
    <div class="segmented" role="group" aria-label="Grade">
      for choice in Grade.all {
        <button type="button" aria-pressed={choice == @grade} on.click={@grade = choice}>
          {choice.title}
        </button>
      }
    </div>
    <input
      id="number"
      aria-label="Number"
      placeholder="Number"
      inputmode="numeric"
      autocomplete="off"
      aria-invalid={@is_refused}
      aria-describedby="finder-note"
      value={edit @typed}
      on.input={@is_refused = false}
    />
    <button class="primary">"Open"</button>
    <p id="finder-note">
      if @is_refused {
        <span class="danger" role="alert">{words.bad_number}</span>
      } else {
        {words.about_grade(@grade)}
      }
    </p>
  </form>
}

view Contents(on.choose: PuzzleId) {
  live listed = saves.book.contents(game.mask)

  // Only the rows in view are drawn, so a far one has to be brought there before it's focused.
  fn move_from(at: Size, event: KeyEvent) {
    move = list_keys.move_for(event.key, :column) else return
    id = @listed[list_keys.item_after(move, at, @listed.size, :stop, _ => true) else return]
    event.prevent_default()
    Window.reveal_row("entries", id.key())
    Window.focus("entry-{id.grade.name}-{id.number}")
  }

  if @listed.is_empty() {
    <p class="empty">"Puzzles that you begin or solve will be listed here."</p>
    return
  }

  <ul id="entries" aria-label="Your puzzles">
    for at, id in @listed key id.key() row_height 72 {
      <li>
        <button
          id="entry-{id.grade.name}-{id.number}"
          class="plain entry"
          aria-current={if id == game.id { "true" }}
          on.click={on.choose(id)}
          on.keydown={move_from(at, event)}
        >
          <Summary id={id} entry={saves.book.entry(id)}/>
        </button>
      </li>
    }
  </ul>
}

view Summary(id: PuzzleId, entry: Entry) {
  live board = entry.board(id.mask)

  <BoardFigure class="thumbnail" board={@board} material={colors.material_of(id.mask)}/>
  <div>
    <strong>"{id.grade.title} no. {id.number}"</strong>
    <small>{words.progress(@board, entry.is_solved)}</small>
  </div>
  if entry.was_solved {
    <span class="check" role="img" aria-label="Won"><Icon name={icons.check}/></span>
  }
}

import random
import ./grades { Grade }
import ./grid { Shade }
import ./samples { dark, light, middle, pebble_1 }
import ./stroke { Tool, toggle }

fn with_a_mark_on(ids: [PuzzleId]) -> Book {
  var book = Book {}
  for id in ids {
    blank = id.mask.blank_board()
    var board = copy blank
    board.mark(blank.open_diamonds()[0])
    book.keep(id, blank, board, false)
  }

  book
}

fn pebble(number: Int, grade: Grade = :classic) -> PuzzleId {
  PuzzleId { mask: :pebble, grade, number }
}

test "a mask's book goes by grade, and then by number" {
  listed = [pebble(30, :gentle), pebble(2), pebble(10), pebble(1, :deep)]
  var book = with_a_mark_on(listed.reversed() + [PuzzleId { mask: :cat }])
  book.old_entries = with_a_mark_on([pebble(2)]).entries
  expect book.contents(:pebble) == listed and book.contents(:owl).is_empty()
}

test "a cleared puzzle leaves the book, unless it was ever solved" {
  was_solved = each(false, true)
  var book = Book { old_entries: with_a_mark_on([pebble_1]).entries }
  expect book.keep(pebble_1, book.board(pebble_1), book.board(pebble_1), was_solved)
  expect book.keep(pebble_1, book.board(pebble_1), Mask.pebble.blank_board(), false)
  expect book.lists(pebble_1) == was_solved and book.has_a_win(:pebble) == was_solved
  expect book.board(pebble_1).is_blank() and not book.entry(pebble_1).is_solved
}

test "the next puzzle skips those that are listed in its grade, and goes round" {
  book = with_a_mark_on([1, 3, 4, 999_999].map(it => pebble(it)) + [pebble(5, :deep)])
  (from, to) = each((1, 2), (2, 5), (999_997, 999_998), (999_998, 2), (5_000_000_000, 2), (-7, 2))
  expect book.next_after(pebble(from)) == pebble(to)
}

// Saves are in this form, so it has to go on meaning the same.
test "an entry has a letter for each pairing, and keeps a mark that a diamond has covered" {
  var board = Mask.pebble.blank_board()
  board.lay(dark(1, 0))
  board.mark(light(3, 4))
  board.lay(middle(3, 4))
  entry = Entry(board, false, true)
  pairings = ".o..........................................xo................"
  expect json.encode(entry)
    == json.fill(`{"pairings":?,"is_solved":false,"was_solved":true}`, pairings)
  expect entry.board(:pebble) == board
}

test "any taps on any puzzles come back from the saved text" (seed: u32) {
  var rng = random.new(seed), book = Book {}, boards = Map<PuzzleId, Board>()
  for _ in 0..4 {
    id = PuzzleId { mask: Mask.all[rng.below(7)], grade: Grade.all[rng.below(3)] }
    var board = book.board(id)
    for _ in 0..rng.below(80) {
      diamond = board.outline.key_at(rng.below(board.outline.size)).diamond(Shade.all[rng.below(3)])
      toggle(edit board, Tool.all[rng.below(2)], diamond)
    }

    expect book.keep(id, book.board(id), board, false)
    boards[id] = board
  }

  for id, board in boards {
    expect json.decode<Entry>(json.encode(book.entry(id))).board(id.mask) == board
    expect book.lists(id) == not board.is_blank()
  }
}

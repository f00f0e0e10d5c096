import ../words
import ./board { Board }
import ./clues { Clues }
import ./gauge { Gauge }
import ./hints
import ./puzzle { Puzzle }
import ./samples { could_meet, muddle }

// Does as hints say until the puzzle is solved, and gives all that they said.
fn said_while_solving(puzzle: Puzzle, take board: Board) -> List<Text> {
  var said = List<Text>()
  while not puzzle.clues.are_solved_by(board) {
    hint = hints.for_board(puzzle, board).last() else panic("hints have run out")
    said.push(words.about_hint(hint, Gauge(puzzle.clues, :upright)))
    hint.apply(edit board)
  }

  said
}

fn tries_a_diamond_out(said: Str) -> Bool { said.starts_with("The diamond in blue would") }

test "hints solve a Gentle puzzle without trying a diamond out, from a blank board or a muddle" {
  set_time_limit(120s)
  (mask, number) = (Mask.all[each(0..Mask.all.size)], each(1..=10))
  puzzle = Puzzle(mask, number, :gentle)
  expect puzzle.clues.light_counts.size >= 2 and puzzle.clues.depths.size >= 1
  for start in [mask.blank_board(), muddle(mask, number)] {
    expect not said_while_solving(puzzle, start).any(said => tries_a_diamond_out(said))
  }
}

test "on Classic Skull no. 1, four hints still try a diamond out" {
  said = said_while_solving(Puzzle(:skull, 1), Mask.skull.blank_board())
  expect said.count(it => tries_a_diamond_out(it)) == 4
}

test "hints solve a Deep puzzle, from a blank board or a muddle" {
  set_time_limit(120s)
  (mask, number) = (Mask.all[each(0..Mask.all.size)], each(1..=10))
  puzzle = Puzzle(mask, number, :deep)
  for start in [mask.blank_board(), muddle(mask, number)] {
    expect not said_while_solving(puzzle, start).is_empty()
  }
}

// A plain search of its own, which shares none of the maker's deductions. It lays the answer's
// diamonds first, since a second picture is seldom far from it.
fn has_second_picture(clues: Clues, answer: Board, blank: Board) -> Bool {
  var waiting: List<Board> = [blank]
  while waiting.pop() is some(board) {
    if not could_meet(clues, board) { continue }
    if board.is_full() {
      if board != answer { return true }
      continue
    }

    bare = board.outline.keys().filter(triangle => board.is_bare(triangle))
    choices = bare.map(triangle => triangle.diamonds().filter(diamond => board.is_open(diamond)))
    fewest = choices.min_by(diamonds => diamonds.size) else panic("some triangle is bare")
    for diamond in fewest.sorted_by(diamond => answer.has(diamond)) {
      var next = copy board
      next.lay(diamond)
      waiting.push(next)
    }
  }

  false
}

test "a Deep puzzle has two tags and three rings, and a second picture for want of any ring" {
  set_time_limit(120s)
  (mask, number) = (Mask.all[each(0..Mask.all.size)], each(1..=10))
  puzzle = Puzzle(mask, number, :deep)
  expect puzzle.clues.light_counts.size >= 2 and puzzle.clues.depths.size >= 3
  for ring, _ in puzzle.clues.depths {
    var others = copy puzzle.clues
    others.depths.swap_remove(ring)
    expect has_second_picture(others, puzzle.answer, mask.blank_board())
  }
}

test "each grade has its own answer to Sun no. 1" {
  answers = Grade.all.map(grade => Puzzle(:sun, 1, grade).answer)
  for at, answer in answers { expect not answers[..at].has(answer) }
}

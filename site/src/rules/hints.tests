import random
import ./depth
import ./masks { Mask }
import ./samples { muddle }
import ./tallies { Tally }

test "from any muddle, hints show each pocket and then lead to the answer" {
  set_time_limit(120s)
  mask = Mask.all[each(0..Mask.all.size)]
  number = each(1..=4)
  puzzle = Puzzle(mask, number)
  var board = muddle(mask, number)
  while not puzzle.clues.are_solved_by(board) {
    hints = for_board(puzzle, board)
    expect hints.size == pockets.find(board).size + 1
    before = copy board
    hints[hints.size - 1].apply(edit board)
    expect board != before
  }

  expect for_board(puzzle, board).is_empty()
}

// Whether the numbers that a hint would quote from this tally are the puzzle's own.
fn tells_the_truth(tally: Tally, puzzle: Puzzle) -> Bool {
  depths = depth.of_picture(puzzle.answer)
  tally.diamonds.count(diamond => puzzle.answer.has(diamond)) == tally.wanted
    and match tally.source {
      :triangle(triangle) => tally.diamonds.all(diamond => diamond.covers(triangle))
      :line(line) => puzzle.clues.light_counts.get(line) == tally.wanted
      :run(run) => (run.from_depth, run.to_depth) == (depths[run.from], depths[run.to])
        and run.from_depth + tally.diamonds.size - 3 * tally.wanted == run.to_depth
    }
}

// The claims say that a step is right, and would let it come with any reason at all.
test "from a good start, each hint's reason is true, and is enough for its step" {
  set_time_limit(120s)
  mask = Mask.all[each(0..Mask.all.size)]
  number = each(5..=7)
  puzzle = Puzzle(mask, number)
  var rng = random.new(number), board = mask.blank_board()
  for diamond in rng.sample(board.open_diamonds(), 6) {
    if puzzle.answer.has(diamond) { board.lay(diamond) } else { board.mark(diamond) }
  }

  while not board.is_full() {
    [:step(step)] = for_board(puzzle, board) else panic("a board with no mistake gets one step")
    tally = step.reason()
    expect tells_the_truth(tally, puzzle)
    var imagined = copy board
    if step is :rule_out(tried, forced, _) {
      for diamond in [tried] + forced { imagined.lay(diamond) }
    }

    missing = tally.wanted - tally.diamonds.count(diamond => imagined.has(diamond))
    room = tally.diamonds.filter(diamond => imagined.is_open(diamond))
    expect match step {
      :lay(_, diamonds) => diamonds == room and missing == room.size
      :forbid(_, diamonds) => diamonds == room and missing == 0
      :rule_out(_, _, _) => missing < 0 or missing > room.size
    }

    Hint.step(step).apply(edit board)
  }

  expect board.shades == puzzle.answer.shades
}

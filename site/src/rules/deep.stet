// Makes Deep puzzles, in which every ring is needed. A search proposes the clues, and for each ring
// a rival, which is a second picture that only that ring rules out. A proved check then decides.
part of puzzle

// A try has this many guesses for all its rivals, which bounds its time. It's a count and not a
// clock, so that every device makes the same puzzle.
const most_guesses = 200

fn make_deep(mask: Mask, number: Int) -> Puzzle {
  claim result.is_fair() and result.is_deep()
  claim identical(result.answer.outline, mask.blank_board().outline)
  claim pictures.is_unlike(pictures.portraits[Int(mask)], result.answer)

  blank = mask.blank_board()
  var rng = Grade.deep.rng(mask, number), tag_count = Grade.deep.starting_tags(mask)
  loop {
    answer = pictures.invent(blank, edit rng)
    var puzzle = Puzzle { clues: Clues(answer), answer }
    for line in shuffled_lines(blank, edit rng)[..tag_count] { puzzle.show_count(line) }

    // The shelf's portrait is never a Deep answer.
    if pictures.portraits[Int(mask)].all(diamond => puzzle.answer.has(diamond)) { continue }
    rings = puzzle.propose_rings(blank, edit rng)
    puzzle.clues.depths = rings.depths
    if puzzle.passes_as_deep(mask, rings.rivals) and puzzle.needs_no_guess(mask) { return puzzle }

    // A try with few tags is quick and seldom fails, which keeps the slowest numbers in bounds.
    tag_count = max(fewest_deep_tags, tag_count / 2)
  }
}

// It has two tags and three rings, and none of the rings can be spared.
spec fn Puzzle.is_deep(self) -> Bool {
  @clues.light_counts.size >= 2 and @clues.depths.size >= 3 and every ring, _ in @clues.depths {
    any second: Board { @is_second_picture(second, ring) }
  }
}

// Another filling of the mask, which meets the rim's depths, every tag and every other ring.
spec fn Puzzle.is_second_picture(self, second: Board, ring: Corner) -> Bool {
  second.outline == @answer.outline
    and second.is_full()
    and not @is_answer(second)
    and @clues.has_counts_of(second)
    and any depths: Map<Corner, Int> {
      depth.fit_every_edge(depths, second)
        and includes(depths, @clues.rim)
        and every other, wanted in @clues.depths { other == ring or depths.get(other) == wanted }
    }
}

fn Puzzle.passes_as_deep(self, mask: Mask, rivals: Map<Corner, Board>) -> Bool {
  claim if result { @is_deep() }

  @clues.light_counts.size >= fewest_deep_tags
    and @clues.depths.size >= Grade.deep.fewest_rings(mask)
    and @clues.depths.all((ring, _) => rivals.has(ring) and @is_rival(rivals[ring], ring))
}

fn Puzzle.is_rival(self, picture: Board, ring: Corner) -> Bool {
  claim if result { @is_second_picture(picture, ring) }

  if picture.outline != @answer.outline or not picture.is_full() { return false }
  if picture.diamonds().all(diamond => @answer.has(diamond)) { return false }
  if not @clues.light_counts.all((line, wanted) => line.light_count(picture) == wanted) {
    return false
  }

  depths = depth.survey(picture, @clues.rim)
  @clues.depths.all((other, wanted) => other == ring or depths.get(other) == wanted)
    and depth.are_consistent(depths, picture)
}

fn Puzzle.needs_no_guess(self, mask: Mask) -> Bool {
  proved require @is_drawn_on(mask.blank_board())
  claim if result { @is_fair() }

  var board = mask.blank_board()
  logic.advance(@clues, edit board, Grade.deep.foresight(mask))
  if not board.is_full() { return false }
  @check_answer()
  proof a_forced_picture_is_the_only_answer(self, board)
  true
}

data Rings { depths: Map<Corner, Int>, rivals: Map<Corner, Board> }

// Adds rings until plain steps solve the puzzle, and then takes away those that have no rival. That
// never spoils another ring's rival, so one pass is enough.
fn Puzzle.propose_rings(self, blank: Board, edit rng: Rng) -> Rings {
  var draft = copy self, rivals = Map<Corner, Board>(), guesses_left = most_guesses
  stages = draft.add_rings(blank, edit rng)

  // Going backward, the board as it stood before each ring still follows from the rings that stay.
  for at, ring in reverse draft.clues.depths.keys() {
    if draft.find_rival(ring, stages[at], edit guesses_left) is some(rival) {
      rivals[ring] = rival
    } else {
      draft.clues.depths.swap_remove(ring)
    }
  }

  Rings { depths: draft.clues.depths, rivals }
}

// Gives the board as far as it could be worked before each ring.
fn Puzzle.add_rings(edit self, take board: Board, edit rng: Rng) -> List<Board> {
  var corners = board.corners().filter(corner => not @clues.rim.has(corner)), stages = List<Board>()
  rng.shuffle(edit corners)
  loop {
    logic.advance(@clues, edit board, plain_steps_only)
    if board.is_full() { return stages }
    stages.push(board)
    @show_best_depth(corners, board)
  }
}

// Most rings sit on a cube that could be a nook, or the other way round, so that's tried first.
// Then it guesses diamonds, keeping to the answer where it can.
fn Puzzle.find_rival(self, ring: Corner, start: Board, edit guesses_left: Int) -> Board? {
  flipped = pictures.flipped(@answer, ring)
  if @is_rival(flipped, ring) { return flipped }

  var others = copy @clues, waiting: List<Board> = [start]
  others.depths.swap_remove(ring)
  while guesses_left > 0 {
    var board = try waiting.pop()
    guesses_left -= 1
    logic.advance(others, edit board, plain_steps_only)
    if @is_rival(board, ring) { return board }
    if board.is_full() or is_dead_end(others, board) { continue }
    open = board.open_diamonds()
    guess = open.first_where(diamond => @answer.has(diamond)) else open[0]
    var without = copy board
    without.mark(guess)
    board.lay(guess)
    waiting += [without, board]
  }

  none
}

fn is_dead_end(clues: Clues, board: Board) -> Bool {
  tallies.of_board(clues, board).any(tally => tally.verdict(board) == :impossible)
}

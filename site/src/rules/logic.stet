// Works out next moves in the ways that a person would. Both the hints and the puzzle maker use it.
import ./board { Board }
import ./clues { Clues }
import ./grid { Diamond, Shade, Triangle }
import ./tallies { Tally }

pub type Step =
  | lay(tally: Tally, diamonds: List<Diamond>)
  | forbid(tally: Tally, diamonds: List<Diamond>)
  // Laying `tried` would force the diamonds of `forced`, and then `broken` couldn't be met.
  | rule_out(tried: Diamond, forced: List<Diamond>, broken: Tally)

pub fn Step.apply(self, edit board: Board) {
  match self {
    :lay(_, diamonds) => for diamond in diamonds { board.lay(diamond) }
    :forbid(_, diamonds) => for diamond in diamonds { board.mark(diamond) }
    :rule_out(tried, _, _) => board.mark(tried)
  }
}

// The plainest step that the clues allow, if there's any within that many diamonds of foresight.
pub fn next_step(clues: Clues, board: Board, foresight: Int) -> Step? {
  for triangle in board.outline {
    if board.shades.has(triangle) { continue }
    if step_from(tallies.of_triangle(triangle), board) is some(step) { return step }
  }

  clue_tallies = tallies.of_clues(clues, board)
  for tally in clue_tallies {
    if step_from(tally, board) is some(step) { return step }
  }

  shortest_dead_end(clue_tallies, board, foresight)
}

// Takes steps until there are none left.
pub fn advance(clues: Clues, edit board: Board, foresight: Int) {
  while next_step(clues, board, foresight) is some(step) { step.apply(edit board) }
}

pub fn step_from(tally: Tally, board: Board) -> Step? {
  match tally.verdict(board) {
    :lay_the_rest => :lay(tally, tally.open_diamonds(board))
    :forbid_the_rest => :forbid(tally, tally.open_diamonds(board))
    :undecided | :impossible => none
  }
}

fn shortest_dead_end(clue_tallies: [Tally], take board: Board, foresight: Int) -> Step? {
  var best: Step? = none, limit = foresight
  for tried in board.open_diamonds() {
    if limit == 0 { break }
    (chain, broken) = follow(tried, clue_tallies, edit board, limit)
    for diamond in chain { board.lift(diamond) }
    if broken is some(tally) {
      best = :rule_out(tried, chain[1..], tally)
      limit = chain.size - 1
    }
  }

  best
}

// Lays a diamond and those that it forces. Gives all that it laid, and any tally that they broke.
fn follow(
  tried: Diamond,
  clue_tallies: [Tally],
  edit board: Board,
  limit: Int,
) -> (List<Diamond>, Tally?) {
  var chain = List<Diamond>(), affected = List<Tally>(), next = tried
  loop {
    affected += tallies_disturbed_by(next, clue_tallies, board)
    board.lay(next)
    chain.push(next)
    broken = affected.first_where(tally => tally.verdict(board) == :impossible)
    if broken is not none or chain.size == limit { return (chain, broken) }

    cornered = affected.first_where(tally => {
      tally.source is :triangle(_) and tally.verdict(board) == :lay_the_rest
    })

    next = (cornered else return (chain, none)).open_diamonds(board)[0]
  }
}

fn tallies_disturbed_by(laid: Diamond, clue_tallies: [Tally], board: Board) -> List<Tally> {
  (upward, downward) = (laid.upward(), laid.downward())
  sides = Shade.all.filter(shade => shade != laid.shade)
  neighbors = sides.flat_map(shade => [upward.partner(shade), downward.partner(shade)])
  neighbors.filter(triangle => board.is_bare(triangle)).map(tallies.of_triangle)
    + clue_tallies.filter(tally => {
      tally.diamonds.any(diamond => diamond.covers(upward) or diamond.covers(downward))
    })
}

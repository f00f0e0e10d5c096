// Works out next moves in the ways that a person would. Both the hints and the puzzle maker use it.
import ./board { Board }
import ./clues { Clues }
import ./grid { Diamond, Shade, Triangle }
import ./tallies { Tally }

pub type Step =
  | lay(tally: Tally, diamonds: List<Diamond>)
  | forbid(tally: Tally, diamonds: List<Diamond>)
  // Laying `tried` would force the diamonds of `forced`, and then `broken` couldn't be met.
  | rule_out(tried: Diamond, forced: List<Diamond>, broken: Tally)

pub fn Step.reason(self) -> Tally {
  match self {
    :lay(tally, _) | :forbid(tally, _) | :rule_out(_, _, tally) => tally
  }
}

pub fn Step.apply(self, edit board: Board) {
  match self {
    :lay(_, diamonds) => for diamond in diamonds { board.lay(diamond) }
    :forbid(_, diamonds) => for diamond in diamonds { board.mark(diamond) }
    :rule_out(tried, _, _) => board.mark(tried)
  }
}

// The plainest step that the clues allow, if there's any within that many rounds of foresight.
pub fn next_step(clues: Clues, board: Board, foresight: Int) -> Step? {
  for triangle in board.outline {
    if board.shades.has(triangle) { continue }
    if step_from(tallies.of_triangle(triangle), board) is some(step) { return step }
  }

  clue_tallies = tallies.of_clues(clues, board)
  for tally in clue_tallies {
    if step_from(tally, board) is some(step) { return step }
  }

  unsettled = clue_tallies.filter(tally => not tally.open_diamonds(board).is_empty())
  shortest_dead_end(unsettled, board, foresight)
}

// Takes steps until there are none left.
pub fn advance(clues: Clues, edit board: Board, foresight: Int) {
  while next_step(clues, board, foresight) is some(step) { step.apply(edit board) }
}

pub fn step_from(tally: Tally, board: Board) -> Step? {
  match tally.verdict(board) {
    :lay_the_rest => :lay(tally, tally.open_diamonds(board))
    :forbid_the_rest => :forbid(tally, tally.open_diamonds(board))
    :undecided | :impossible => none
  }
}

fn shortest_dead_end(clue_tallies: [Tally], take board: Board, foresight: Int) -> Step? {
  for rounds in 1..=foresight {
    for tried in board.open_diamonds() {
      (chain, broken) = follow(tried, clue_tallies, edit board, rounds)
      if broken is some(tally) { return :rule_out(tried, chain[1..], tally) }
      for diamond in chain { board.lift(diamond) }
    }
  }

  none
}

// Lays a diamond, and in each later round all that are forced by then. Following only some of them
// would let a player who knows more see less. Gives all that it laid, and any tally that they
// broke.
fn follow(
  tried: Diamond,
  clue_tallies: [Tally],
  edit board: Board,
  rounds: Int,
) -> (List<Diamond>, Tally?) {
  var chain = List<Diamond>(), affected = List<Tally>(), forced: List<Diamond> = [tried]
  for _ in 0..rounds {
    for diamond in forced {
      if not board.is_open(diamond) { continue }
      affected += tallies_disturbed_by(diamond, clue_tallies, board)
      board.lay(diamond)
      chain.push(diamond)
      for tally in affected {
        if tally.verdict(board) == :impossible { return (chain, tally) }
      }
    }

    cornered = affected.filter(tally => {
      tally.source is :triangle(_) and tally.verdict(board) == :lay_the_rest
    })

    forced = cornered.flat_map(tally => tally.open_diamonds(board))
  }

  (chain, none)
}

fn tallies_disturbed_by(laid: Diamond, clue_tallies: [Tally], board: Board) -> List<Tally> {
  (upward, downward) = (laid.upward(), laid.downward())
  sides = Shade.all.filter(shade => shade != laid.shade)
  neighbors = sides.flat_map(shade => [upward.partner(shade), downward.partner(shade)])
  neighbors.filter(triangle => board.is_bare(triangle)).map(tallies.of_triangle)
    + clue_tallies.filter(tally => {
      tally.diamonds.any(diamond => diamond.covers(upward) or diamond.covers(downward))
    })
}

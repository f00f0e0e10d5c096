// Works out next moves in the ways that a person would. Both the hints and the puzzle maker use it.
import ./board { Board }
import ./clues { Clues }
import ./grid { Diamond, Shade, Triangle }
import ./tallies { Tally }

part proofs/logic

// With this much foresight, no diamond is ever tried out.
pub const plain_steps_only = 0

pub type Step =
  | lay(tally: Tally, diamonds: List<Diamond>)
  | forbid(tally: Tally, diamonds: List<Diamond>)
  // Laying `tried` would force the diamonds of `forced`, and then `broken` couldn't be met.
  | rule_out(tried: Diamond, forced: List<Diamond>, broken: Tally)

pub fn Step.reason(self) -> Tally {
  match self {
    :lay(tally, _) | :forbid(tally, _) | :rule_out(_, _, tally) => tally
  }
}

// Whether the picture has all that this step lays, and nothing that it forbids.
pub spec fn Step.agrees_with(self, picture: Board) -> Bool {
  match self {
    :lay(_, diamonds) => every diamond in diamonds { picture.has(diamond) }
    :forbid(_, diamonds) => every diamond in diamonds { not picture.has(diamond) }
    :rule_out(tried, _, _) => not picture.has(tried)
  }
}

// A step is no guess if it agrees with every answer that the board could still become.
pub spec fn Step.is_forced(self, clues: Clues, board: Board) -> Bool {
  every answer: Board {
    if board.can_become(answer) and clues.allow(answer) { @agrees_with(answer) }
  }
}

// Whether this step is about at least one pairing, and only about open ones.
pub spec fn Step.is_news(self, board: Board) -> Bool {
  match self {
    :lay(_, diamonds) | :forbid(_, diamonds) => diamonds.size > 0
      and every diamond in diamonds { board.is_open(diamond) }
    :rule_out(tried, _, _) => board.is_open(tried)
  }
}

pub fn Step.apply(self, edit board: Board) {
  claim identical(board.outline, old board.outline)
  claim every picture: Board {
    if (old board).can_become(picture) and @agrees_with(picture) { board.can_become(picture) }
  }

  match self {
    :lay(_, diamonds) => for diamond in diamonds {
      invariant identical(board.outline, old board.outline)
      invariant every picture: Board {
        if (old board).can_become(picture) and @agrees_with(picture) { board.can_become(picture) }
      }

      board.lay(diamond)
    }
    :forbid(_, diamonds) => for diamond in diamonds {
      invariant identical(board.outline, old board.outline)
      invariant every picture: Board {
        if (old board).can_become(picture) and @agrees_with(picture) { board.can_become(picture) }
      }

      board.mark(diamond)
    }
    :rule_out(tried, _, _) => board.mark(tried)
  }
}

// The plainest step that the clues allow, if there's any within that many rounds of foresight.
pub fn next_step(clues: Clues, board: Board, foresight: Int) -> Step? {
  claim if result is some(step) { step.is_forced(clues, board) and step.is_news(board) }

  for triangle in board.outline {
    if board.shades.has(triangle) { continue }
    if step_from(tallies.of_triangle(triangle), board) is some(step) { return step }
  }

  clue_tallies = tallies.of_clues(clues, board)
  for tally in clue_tallies {
    if step_from(tally, board) is some(step) { return step }
  }

  unsettled = clue_tallies.filter(tally => not tally.open_diamonds(board).is_empty())
  shortest_dead_end(unsettled, board, foresight)
}

// Takes steps until there are none left.
pub fn advance(clues: Clues, edit board: Board, foresight: Int) {
  claim identical(board.outline, old board.outline)
  claim every answer: Board {
    if (old board).can_become(answer) and clues.allow(answer) { board.can_become(answer) }
  }

  while next_step(clues, board, foresight) is some(step) {
    step.apply(edit board)
    sweep(clues, edit board)
  }
}

// Takes each plain step that one pass comes upon, which is quicker than searching afresh for each.
// No plain step spoils another, so their order makes no difference to where they lead.
fn sweep(clues: Clues, edit board: Board) {
  claim identical(board.outline, old board.outline)
  claim every answer: Board {
    if (old board).can_become(answer) and clues.allow(answer) { board.can_become(answer) }
  }

  for tally in tallies.of_board(clues, board) {
    if step_from(tally, board) is some(step) { step.apply(edit board) }
  }
}

pub fn step_from(tally: Tally, board: Board) -> Step? {
  claim if result is some(step) {
    step.is_news(board) and every picture: Board {
      if board.can_become(picture) and tally.is_met_by(picture) { step.agrees_with(picture) }
    }
  }

  match tally.verdict(board) {
    :lay_the_rest => :lay(tally, tally.open_diamonds(board))
    :forbid_the_rest => :forbid(tally, tally.open_diamonds(board))
    :undecided | :impossible => none
  }
}

fn shortest_dead_end(clue_tallies: [Tally], take board: Board, foresight: Int) -> Step? {
  claim if result is some(step) {
    step.is_news(old board) and every picture: Board {
      if is_possible(picture, clue_tallies, old board) { step.agrees_with(picture) }
    }
  }

  for rounds in 1..=foresight {
    invariant is_with(board, old board, [])

    proof unchanged_boards_have_the_same_room(board, old board)
    for tried in board.open_diamonds() {
      (chain, broken) = follow(tried, clue_tallies, edit board, rounds)
      if broken is some(tally) { return :rule_out(tried, chain[1..], tally) }
      for at, diamond in chain {
        invariant is_with(board, old board, chain[at..])

        board.lift(diamond)
      }
    }
  }

  none
}

// Lays a diamond, and in each later round all that are forced by then. Following only some of them
// would let a player who knows more see less. Gives all that it laid, and any tally that they
// broke.
fn follow(
  tried: Diamond,
  clue_tallies: [Tally],
  edit board: Board,
  rounds: Int,
) -> (List<Diamond>, Tally?) {
  claim is_with(board, old board, result.0)
  claim if result.1 is not none {
    every picture: Board {
      not (is_possible(picture, clue_tallies, old board) and picture.has(tried))
    }
  }

  var chain = List<Diamond>(), affected = List<Tally>(), forced: List<Diamond> = [tried]
  for _ in 0..rounds {
    invariant is_with(board, old board, chain)
    invariant every picture: Board {
      if is_possible(picture, clue_tallies, old board) and picture.has(tried) {
        is_possible(picture, affected, board) and every diamond in forced { picture.has(diamond) }
      }
    }

    for diamond in forced {
      invariant is_with(board, old board, chain)
      invariant every picture: Board {
        if is_possible(picture, clue_tallies, old board) and picture.has(tried) {
          is_possible(picture, affected, board)
        }
      }

      if not board.is_open(diamond) { continue }
      affected += tallies_disturbed_by(diamond, clue_tallies, board)
      board.lay(diamond)
      chain.push(diamond)
      for tally in affected {
        if tally.verdict(board) == :impossible { return (chain, tally) }
      }
    }

    forced = last_choices(affected, board)
  }

  (chain, none)
}

// The diamonds that are all that's left to some triangle.
fn last_choices(affected: [Tally], board: Board) -> List<Diamond> {
  claim every picture: Board {
    if is_possible(picture, affected, board) {
      every diamond in result { picture.has(diamond) }
    }
  }

  var choices = List<Diamond>()
  for tally in affected {
    if tally.source is :triangle(_) and tally.verdict(board) == :lay_the_rest {
      choices += tally.open_diamonds(board)
    }
  }

  choices
}

fn tallies_disturbed_by(laid: Diamond, clue_tallies: [Tally], board: Board) -> List<Tally> {
  claim every picture: Board {
    if is_possible(picture, clue_tallies, board) {
      every tally in result { tally.is_met_by(picture) }
    }
  }

  (upward, downward) = (laid.upward(), laid.downward())
  sides = Shade.all.filter(shade => shade != laid.shade)
  neighbors = sides.flat_map(shade => [upward.partner(shade), downward.partner(shade)])
  neighbors.filter(triangle => board.is_bare(triangle)).map(tallies.of_triangle)
    + clue_tallies.filter(tally => {
      tally.diamonds.any(diamond => diamond.covers(upward) or diamond.covers(downward))
    })
}

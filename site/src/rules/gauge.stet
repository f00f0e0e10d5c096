// The numbers that a player is shown for a puzzle's depths. Half a turn sends every step the
// opposite way, so a turned board's depths are reversed too, and the convention holds as it's
// stated.
import ./clues { Clues }
import ./facing { Facing }
import ./tallies { Run }

pub type Gauge { pub readonly facing: Facing, least_clue: Int, greatest_clue: Int }

pub fn Gauge.new(clues: Clues, facing: Facing) -> Gauge {
  claim result.facing == facing
  claim is_a_clue(result.least_clue, clues) and is_a_clue(result.greatest_clue, clues)
  claim every depth: Int {
    if is_a_clue(depth, clues) { result.least_clue <= depth <= result.greatest_clue }
  }

  depths = clues.rim.values() + clues.depths.values()
  (some(least_clue), some(greatest_clue)) = (depths.min(), depths.max()) else {
    panic("a rim has depths")
  }

  Gauge { facing, least_clue, greatest_clue }
}

spec fn is_a_clue(depth: Int, clues: Clues) -> Bool {
  clues.rim.values().has(depth) or clues.depths.values().has(depth)
}

pub fn Gauge.reading(self, depth: Int) -> Int {
  claim @facing == :turned or result == depth

  // A turn brings no number, such as a negative one, that's outside the clues' own range.
  claim (@least_clue <= result <= @greatest_clue) == (@least_clue <= depth <= @greatest_clue)

  match @facing {
    :upright => depth
    :turned => @least_clue + @greatest_clue - depth
  }
}

// A run goes the deeper way, so on a turned board it starts from its other end.
pub fn Gauge.shown_run(self, run: Run) -> Run {
  // As many diamonds cross it either way up.
  claim result.to_depth - result.from_depth == run.to_depth - run.from_depth

  (from_depth, to_depth) = (@reading(run.from_depth), @reading(run.to_depth))
  match @facing {
    :upright => Run { ..run, from_depth, to_depth }
    :turned => Run { from: run.to, from_depth: to_depth, to: run.from, to_depth: from_depth }
  }
}

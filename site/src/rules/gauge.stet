// The numbers that a player is shown for a puzzle's depths.
import ./clues { Clues }
import ./facing { Facing }

pub data Gauge { facing: Facing }

pub fn Gauge.new(_clues: Clues, facing: Facing) -> Gauge { Gauge { facing } }

pub fn Gauge.reading(self, depth: Int) -> Int { depth }

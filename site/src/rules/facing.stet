// Which way up the flat board is shown. A board and its clues are always kept upright, so this only
// comes into what's drawn, pointed at and said.
import ./grid { Pointing }

// Half a turn sends every step the opposite way, so a step on the screen is the board's times
// `sign`.
pub table Facing | sign: Int {
  upright        | 1
  turned         | -1
}

pub table Facing.after_a_turn(self) -> Facing {
  :upright => :turned
  :turned  => :upright
}

pub table Facing.on_screen(self, pointing: Pointing) -> Pointing {
  :upright | _     => pointing
  :turned  | :up   => :down
  :turned  | :down => :up
}

// Which way up the flat board is shown. A board and its clues are always kept upright, so this only
// comes into what's drawn, pointed at and said.

pub type Facing = upright | turned

pub table Facing.after_a_turn(self) -> Facing {
  :upright => :turned
  :turned  => :upright
}

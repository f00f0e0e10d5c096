import ./board { Board }
import ./faces
import ./sketch

// `foresight` is how many diamonds a player may have to lay in their head to see a dead end.
// `counts_shown` is the percentage of lines that have a count whether or not it's needed.
pub table Mask | title: Str | foresight: Int | counts_shown: Int | face: Str {
  pebble       | "Pebble"   | 0              | 100               | faces.pebble
  cat          | "Cat"      | 0              | 100               | faces.cat
  owl          | "Owl"      | 0              | 70                | faces.owl
  elder        | "Elder"    | 2              | 70                | faces.elder
  demon        | "Demon"    | 3              | 50                | faces.demon
  skull        | "Skull"    | 4              | 50                | faces.skull
  sun          | "Sun"      | 5              | 50                | faces.sun
}

pub fn Mask.blank_board(self) -> Board { Board(sketch.outline_of(@face)) }

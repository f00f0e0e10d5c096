import json { Json }
import ./board { Board }
import ./faces
import ./sketch

// `foresight` is how many rounds of moves a player may have to imagine to see a dead end in a
// Classic puzzle. A puzzle starts with `counts` and `depths` clues, and gets more only where it
// needs them.
pub table Mask | title: Str | foresight: Int | counts: Int | depths: Int | face: Str {
  pebble       | "Pebble"   | 0              | 8           | 1           | faces.pebble
  cat          | "Cat"      | 0              | 6           | 3           | faces.cat
  owl          | "Owl"      | 0              | 4           | 3           | faces.owl
  elder        | "Elder"    | 1              | 7           | 3           | faces.elder
  demon        | "Demon"    | 2              | 7           | 3           | faces.demon
  skull        | "Skull"    | 2              | 8           | 4           | faces.skull
  sun          | "Sun"      | 3              | 12          | 4           | faces.sun
}

pub Mask is Json

pub fn Mask.blank_board(self) -> Board { Board(sketch.outline_of(@face)) }

pub fn Mask.next(self) -> Mask? { Mask.all.get(Int(self) + 1) }

// The three grades, and all that makes one harder than another. To change a number here would
// change the puzzles that players have saved.
import json { Json }
import random { Rng }
import ./logic { plain_steps_only }
import ./masks { Mask }

// Each grade has random streams of its own, and so invents its own pictures.
pub table Grade | title: Str | first_stream: Int {
  gentle        | "Gentle"   | 100
  classic       | "Classic"  | 0
  deep          | "Deep"     | 200
}

pub Grade is Json

pub fn Grade.rng(self, mask: Mask, number: Int) -> Rng {
  random.stream(number, @first_stream + Int(mask))
}

// How many rounds of moves a player may have to imagine to see a dead end.
pub table Grade.foresight(self, mask: Mask) -> Int {
  :gentle  | _                       => plain_steps_only
  :classic | :pebble or :cat or :owl => plain_steps_only
  :classic | :elder                  => 1
  :classic | :demon or :skull        => 2
  :classic | :sun                    => 3
  :deep    | _                       => 3
}

// A Gentle or Classic puzzle gets more tags where it needs them. A Deep one may end with fewer.
pub table Grade.starting_tags(self, mask: Mask) -> Int {
  :gentle or :classic | :pebble or :skull          => 8
  :gentle or :classic | :cat                       => 6
  :gentle or :classic | :owl                       => 4
  :gentle or :classic | :elder or :demon           => 7
  :gentle or :classic | :sun                       => 12
  :deep               | :pebble                    => 3
  :deep               | :cat or :owl               => 4
  :deep               | :elder or :demon or :skull => 5
  :deep               | :sun                       => 6
}

pub const fewest_deep_tags = 2

// A puzzle gets more rings only where it needs them.
pub table Grade.fewest_rings(self, mask: Mask) -> Int {
  :gentle or :classic | :pebble                          => 1
  :gentle or :classic | :cat or :owl or :elder or :demon => 3
  :gentle or :classic | :skull or :sun                   => 4
  :deep               | _                                => 3
}

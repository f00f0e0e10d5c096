import json { Json }
import random { Rng }
import ./masks { Mask }

// Each grade has random streams of its own, and so invents its own pictures.
pub table Grade | title: Str | first_stream: Int {
  gentle        | "Gentle"   | 100
  classic       | "Classic"  | 0
  deep          | "Deep"     | 200
}

pub Grade is Json

pub fn Grade.rng(self, mask: Mask, number: Int) -> Rng {
  random.stream(number, @first_stream + Int(mask))
}

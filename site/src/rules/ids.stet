// What a puzzle is known by, to a player and in storage.
import ./grades { Grade }
import ./masks { Mask }

pub const last_number = 999_999

// An old save may have any number at all, so the range is tested where one is read.
pub data PuzzleId { mask: Mask, grade: Grade = :classic, number: Int = 1 }

pub fn read_number(text: Str) -> Int? {
  claim if result is some(number) { 1 <= number <= 999_999 }

  number = try text.parse_digits(10)
  if 1 <= number <= last_number { number } else { none }
}

pub fn PuzzleId.title(self) -> Text {
  name = "{@mask.title} no. {@number}"
  if @grade == :classic { name } else { "{@grade.title} {name}" }
}

pub fn PuzzleId.key(self) -> Text { "puzzle/{@mask.name}/{@grade.name}/{@number}" }

pub fn PuzzleId.from_key(key: Str) -> PuzzleId? {
  (mask, some(rest)) = (try key.strip_prefix("puzzle/")).cut('/') else return none
  (grade, some(number)) = rest.cut('/') else return none
  PuzzleId {
    mask: try Mask.from_name(mask),
    grade: try Grade.from_name(grade),
    number: try number.to_int(),
  }
}

// So no two puzzles share a key.
pub proof fn a_key_names_its_puzzle(id: PuzzleId) { claim PuzzleId.from_key(id.key()) == id }

// A save holds a puzzle's number and not its clues, so a number must always give the same puzzle.
// If one of these fails, players would find other clues under their diamonds. Don't just take the
// new fingerprint: keep the old maker for the numbers that have been saved.
import codec
import sha256 { sha256 }
import ./clues { Line }
import ./grid { Corner }

// The order of clues and diamonds is left out, since a player can't see it.
fn described(mask: Mask, number: Int, grade: Grade) -> Text {
  (clues, answer) = make(mask, number, grade)
  facts = clues.rim.map((corner, depth) => "rim {place_of(corner)} {depth}")
    + clues.depths.map((corner, depth) => "depth {place_of(corner)} {depth}")
    + clues.light_counts.map((line, wanted) => "count {name_of(line)} {wanted}")
    + answer.map(diamond => "{diamond.shade.name} {diamond.column},{diamond.row}")
  facts.sorted().join("\n")
}

fn place_of(corner: Corner) -> Text { "{corner.column},{corner.row}" }

fn name_of(line: Line) -> Text {
  match line {
    :row(row) => "row {row}"
    :column(column) => "column {column}"
  }
}

const pinned_numbers = [1, 2, 3, 4, 5, 6, 7, 8, 9, 10, 11, 12, 100, 1000, 5_000_000_000]

const pinned_in_new_grades = [1, 2, 3, 4, 5, 6, 7, 8, 9, 10, 11, 12, 100, 1000, 999_999]

fn fingerprint(mask: Mask, grade: Grade = :classic) -> Text {
  numbers = if grade == :classic { pinned_numbers } else { pinned_in_new_grades }
  puzzles = numbers.map(number => described(mask, number, grade))
  codec.hex(sha256(puzzles.join("\n\n"))[..8])
}

test "each mask's numbers give the puzzles that they always have" {
  set_time_limit(120s)
  (mask, pinned) = each(
    (Mask.pebble, "f26350c368eab91c"),
    (Mask.cat, "0697be786371c5cd"),
    (Mask.owl, "5c1c968082433246"),
    (Mask.elder, "bb3e581f8401a661"),
    (Mask.demon, "736ef10dca4f106a"),
    (Mask.skull, "03ba7495eaf11b31"),
    (Mask.sun, "4cd508f9044418e5"),
  )

  expect fingerprint(mask) == pinned
}

test "so do its Gentle and Deep numbers" {
  set_time_limit(120s)
  (mask, gentle, deep) = each(
    (Mask.pebble, "ca2649a7d77a4457", "4aa4d9d3fdfcffac"),
    (Mask.cat, "f2f4b41e55dca9bb", "52c61cd146ec6004"),
    (Mask.owl, "38a2045ee34fe1d8", "03bb46682badeec1"),
    (Mask.elder, "793091d390ae4a13", "62f5a6360db6c73e"),
    (Mask.demon, "f9b9b2b4ebd21f11", "4660cc79a79d1eb6"),
    (Mask.skull, "89d2fc91553088e3", "d8488715c3b458b8"),
    (Mask.sun, "5b79ce88c0a2fda7", "30d4e49793c5ef2d"),
  )

  expect fingerprint(mask, :gentle) == gentle and fingerprint(mask, :deep) == deep
}

test "a portrait that would be the answer gives way to another whole filling" {
  mask = Mask.all[each(0..Mask.all.size)]
  id = PuzzleId { mask, grade: Grade.all[each(0..Grade.all.size)] }
  answer = Puzzle(mask, 1, id.grade).answer
  var board = mask.blank_board()
  picture = portrait_during(mask, [id], answer.diamonds())
  for diamond in picture { board.lay(diamond) }

  expect board.is_full() and board.diamonds() == picture and board != answer
}

// A save holds a puzzle's number and not its clues, so a number must always give the same puzzle.
// If one of these fails, players would find other clues under their diamonds. Don't just take the
// new fingerprint: keep the old maker for the numbers that have been saved.
import codec
import sha256 { sha256 }
import ./clues { Line }
import ./grid { Corner }

// The order of clues and diamonds is left out, since a player can't see it.
fn described(mask: Mask, number: Int, grade: Grade) -> Text {
  (clues, answer) = make(mask, number, grade)
  facts = clues.rim.map((corner, depth) => "rim {place_of(corner)} {depth}")
    + clues.depths.map((corner, depth) => "depth {place_of(corner)} {depth}")
    + clues.light_counts.map((line, wanted) => "count {name_of(line)} {wanted}")
    + answer.map(diamond => "{diamond.shade.name} {diamond.column},{diamond.row}")
  facts.sorted().join("\n")
}

fn place_of(corner: Corner) -> Text { "{corner.column},{corner.row}" }

fn name_of(line: Line) -> Text {
  match line {
    :row(row) => "row {row}"
    :column(column) => "column {column}"
  }
}

const pinned_numbers = [1, 2, 3, 4, 5, 6, 7, 8, 9, 10, 11, 12, 100, 1000, 5_000_000_000]

fn fingerprint(mask: Mask) -> Text {
  puzzles = pinned_numbers.map(number => described(mask, number, :classic))
  codec.hex(sha256(puzzles.join("\n\n"))[..8])
}

test "each mask's numbers give the puzzles that they always have" {
  set_time_limit(120s)
  (mask, pinned) = each(
    (Mask.pebble, "f26350c368eab91c"),
    (Mask.cat, "0697be786371c5cd"),
    (Mask.owl, "5c1c968082433246"),
    (Mask.elder, "bb3e581f8401a661"),
    (Mask.demon, "736ef10dca4f106a"),
    (Mask.skull, "03ba7495eaf11b31"),
    (Mask.sun, "4cd508f9044418e5"),
  )

  expect fingerprint(mask) == pinned
}

test "a portrait that would be the answer gives way to another whole filling" {
  mask = Mask.all[each(0..Mask.all.size)]
  answer = puzzle.answer_to(mask, 1)
  var board = mask.blank_board()
  picture = portrait_during(mask, 1, answer.diamonds())
  for diamond in picture { board.lay(diamond) }

  expect board.is_full() and board.diamonds() == picture and board != answer
}

import ./puzzle { Puzzle }

test "an old save's work is that Classic puzzle's, which is solved only if its board is" {
  answer = Puzzle(:cat, 4).answer.diamonds()
  (diamonds, is_solved) =
    each((answer, true), (answer[..3].list(), false), (Puzzle(:cat, 3).answer.diamonds(), false))

  work = OldWork { number: 4, diamonds, is_won: true }
  [(id, entry)] = entries(Map.of_pairs([(Mask.cat, work)])).into_list() else panic("it has one")
  expect id == PuzzleId { mask: :cat, grade: :classic, number: 4 }
  expect entry.board(:cat).diamonds() == diamonds
  expect (entry.is_solved, entry.was_solved) == (is_solved, is_solved)
}

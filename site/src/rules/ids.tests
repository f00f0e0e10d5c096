expect ["1", "12", "007", "999999"].map(text => read_number(text)) == [1, 12, 7, 999_999]

test "anything but a whole number in the range is refused" {
  text = each("0", "1000000", "2.5", "abc", "", "-1", "+1", "1e3", "1 2", "18446744073709551617")
  expect read_number(text) is none
}

expect PuzzleId { mask: :skull, number: 12 }.title() == "Skull no. 12"
expect PuzzleId { mask: :skull, grade: :deep, number: 12 }.title() == "Deep Skull no. 12"

// Players' work is kept under these keys.
expect PuzzleId { mask: :skull, grade: :deep, number: 12 }.key() == "puzzle/skull/deep/12"
expect PuzzleId.from_key("puzzle/skull/deep/12.unread") is none

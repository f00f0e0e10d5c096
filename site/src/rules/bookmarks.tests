import json

test "each mask's latest puzzle comes back from the saved text" (ids: List<PuzzleId>) {
  var bookmarks = Bookmarks {}
  for id in ids { bookmarks.set_latest(id) }

  restored = json.decode<Bookmarks>(json.encode(bookmarks))
  expect restored.last_mask == ids.last()?.mask
  for mask in Mask.all {
    expect restored.latest_of(mask)
      == (ids.last_where(id => id.mask == mask) else PuzzleId { mask })
  }
}

// Saves are in this form, so it has to go on meaning the same.
test "the saved text has the bookmarks beside an old save's work" {
  works = `"works":[["cat",{"number":2,"diamonds":[],"marks":[],"is_won":true}]]`
  var bookmarks = json.decode<Bookmarks>("\{{works}}")
  bookmarks.set_latest(PuzzleId { mask: :owl, grade: :deep, number: 3 })
  rest = `"last_mask":"owl","bookmarks":[["owl",{"grade":"deep","number":3}]]`
  expect json.encode(bookmarks) == "\{{works},{rest}}"
}

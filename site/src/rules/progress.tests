import json

test "each mask's latest puzzle comes back from the saved text" (ids: List<PuzzleId>) {
  var progress = Progress {}
  for id in ids { progress.turn_to(id) }

  restored = json.decode<Progress>(json.encode(progress))
  expect restored.last_mask == ids.last()?.mask
  for mask in Mask.all {
    expect restored.latest_of(mask)
      == (ids.last_where(id => id.mask == mask) else PuzzleId { mask })
  }
}

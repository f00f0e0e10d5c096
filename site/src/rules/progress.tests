import json
import ./samples { dark, light }

test "a save with overlapping or stray diamonds loses just those" {
  work = Work { diamonds: [light(3, 4), dark(3, 4), dark(0, Int.max_value())] }
  expect work.board(:pebble).diamonds() == [light(3, 4)]
}

test "each mask's latest puzzle comes back from the saved text" (ids: List<PuzzleId>) {
  var progress = Progress {}
  for id in ids { progress.turn_to(id) }

  restored = json.decode<Progress>(json.encode(progress))
  expect restored.last_mask == ids.last()?.mask
  for mask in Mask.all {
    expect restored.latest_of(mask)
      == (ids.last_where(id => id.mask == mask) else PuzzleId { mask })
  }
}

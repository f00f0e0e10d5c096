import test_tabs { wait }
import ./player { Player }
import ./rules/samples { dark, light }

with test_tabs

test "each mask keeps its own work, across a reload" {
  player = Player()
  player.tap([light(3, 4)])
  player.tab.click("Owl")
  expect player.progress() == "0 of 59 diamonds" and player.tab.is_disabled("Undo")
  player.tab.reload()
  expect player.tab.is_visible("Owl no. 1")
  player.tab.click("Pebble")
  expect player.progress() == "1 of 25 diamonds"
}

test "choosing the open mask again loses nothing" {
  player = Player()
  player.tab.set_storage_full(each(false, true))
  player.tap([light(3, 4)])
  player.tab.click("Pebble")
  expect player.progress() == "1 of 25 diamonds" and player.tab.is_enabled("Undo")
}

test "a new puzzle asks before it throws work away" {
  player = Player()
  player.tap([light(3, 4)])
  player.tab.click("New puzzle for this mask")
  player.tab.click("Cancel")
  expect player.tab.is_visible("Pebble no. 1") and player.progress() == "1 of 25 diamonds"
  player.tab.click("New puzzle for this mask")
  player.tab.click("New puzzle")
  player.tab.reload()
  expect player.tab.is_visible("Pebble no. 2") and player.progress() == "0 of 25 diamonds"
}

test "two tabs share one board, and neither can undo the other's work" {
  (first, second) = (Player(), Player())
  first.tap([light(3, 4)])
  second.tap([dark(4, 0)])
  wait(100ms)
  expect first.progress() == "2 of 25 diamonds" and first.tab.is_disabled("Undo")
}

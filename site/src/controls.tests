import test_tabs
import ./player { Player, inside }
import ./rules/plane
import ./rules/samples { down, light, middle, up }

with test_tabs

test "a hint points out a stranded triangle, and goes when the board changes" {
  player = Player()
  player.tap([middle(2, 0), light(1, 1)])
  player.tab.click("Hint")
  expect player.status() == "This upward triangle has no downward one left to pair with."
  expect player.color_at(inside(up(1, 0))) == 0xff6b6b
  player.tab.click("Next hint")
  expect player.status().contains("downward triangles can reach only")
  player.tab.click("Undo")
  expect player.tab.is_visible("Hint") and player.status().starts_with("Tap between")
  expect player.color_at(inside(up(1, 0))) != 0xff6b6b
}

test "a hint gives its reason, and makes its move only when asked" {
  player = Player()
  player.tab.click("Hint")
  expect player.status() == "This row takes no light diamonds. Pencil in each blue cross."
  expect player.color_at(plane.middle(light(3, 4))) == 0x6fe3ff
  expect player.tab.is_disabled("Undo")
  player.tab.click("Do it")
  expect player.color_at(plane.middle(light(3, 4))) == 0xf4ecdd
  expect player.tab.is_enabled("Undo")
}

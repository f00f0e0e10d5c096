import test_tabs { css }
import ./player { Player, inside }
import ./rules/plane { Point }
import ./rules/samples { corner_at, dark, down, light, up }

with test_tabs

test "keys move a cursor, lay a diamond, pencil a mark and undo" {
  player = Player()
  for key in ["right", "1", "right", "right", "p", "3"] { player.tab.press(key) }
  expect player.color_at(plane.middle(light(1, 0))) == 0xfbe6c4
  expect player.color_at(plane.middle(dark(2, 0))) == 0xf4ecdd
  expect player.tab.texts(css(".cursor")) == ["Row 1, triangle 3, pointing up, bare."]
  for key in ["ctrl+z", "ctrl+z"] { player.tab.press(key) }
  expect player.progress() == "0 of 25 diamonds"
}

test "an undo in the middle of a drag ends the drag" {
  player = Player()
  player.tap([light(3, 4)])
  player.point_at(inside(up(1, 0)))
  player.tab.pointer_down()
  player.point_at(inside(down(1, 0)))
  player.tab.press("ctrl+z")
  player.tab.pointer_up()
  expect player.progress() == "0 of 25 diamonds"
}

test "an inner corner gets its number only when every depth is asked for" {
  player = Player()
  player.tap([light(1, 0)])
  beside_corner = plane.position(corner_at(2, 1)) + Point { x: -0.09, y: -0.04 }
  expect player.color_at(beside_corner) == 0xfbe6c4
  player.tab.press("d")
  expect player.color_at(beside_corner) == 0x15131b
}

test "a key shows a tag's line and says what it has, as pointing at the tag does" {
  player = Player()
  expect player.color_at(inside(down(1, 1))) == 0x2c2a39
  player.tab.press("t")
  expect player.status() == "This row needs 1 light diamond, and has 0."
  expect player.color_at(inside(down(1, 1))) != 0x2c2a39
}

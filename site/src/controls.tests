import test_tabs { css, wait }
import ./palette
import ./player { Player, inside }
import ./reader { tag_reach }
import ./rules/plane { Point }
import ./rules/masks { Mask }
import ./rules/pockets
import ./rules/samples { dark, down, light, middle, up }

with test_tabs

test "a hint points out a stranded triangle, and goes when the board changes" {
  player = Player()
  player.tap([middle(2, 0), light(1, 1)])
  player.tab.click("Hint")
  expect player.status() == "This upward triangle has no downward one left to pair with."
  expect player.color_at(inside(up(1, 0))) == palette.red
  player.tab.click("Next hint")
  expect player.status().contains("downward triangles can reach only")
  player.tab.click("Undo")
  expect player.tab.is_visible("Hint") and player.status().starts_with("Tap between")
  expect player.color_at(inside(up(1, 0))) != palette.red
}

test "a hint gives its reason, and makes its move only when asked" {
  player = Player()
  player.tab.click("Hint")
  expect player.status() == "This row takes no light diamonds. Pencil in each blue cross."
  expect player.color_at(plane.middle(light(3, 4))) == palette.blue
  expect player.tab.is_disabled("Undo")
  player.tab.click("Do it")
  expect player.color_at(plane.middle(light(3, 4))) == palette.chalk
  expect player.tab.is_enabled("Undo")
}

const top_tag = plane.middle(middle(1, 1)) - Point { x: tag_reach }

test "a hint gives its reason while the pointer rests on a tag" {
  player = Player()
  player.point_at(top_tag)
  expect player.status() == "This row needs 1 light diamond, and has 0."
  player.tab.press("h")
  expect player.status() == "This row takes no light diamonds. Pencil in each blue cross."
}

test "whatever the keys have to say is said while the pointer rests on a tag" {
  set_time_limit(120s)
  keys = each("right p 1 p 1", "right 1 h", "right 2 right 3 h h", "h h")
  player = Player()
  var said = List<Text>()
  for rests_on_a_tag in [false, true] {
    if rests_on_a_tag { player.point_at(top_tag) }
    for key in keys.split(' ') { player.tab.press(key) }
    said.push(player.status())
    player.tab.click("Clear")
    player.tab.click("Clear the board")
    player.tab.reload()
    wait(100ms)
  }

  expect said[1] == said[0]
}

test "a tag can be studied during a hint, whose words then come back" {
  player = Player()
  player.tab.click("Hint")
  player.point_at(top_tag)
  expect player.status() == "This row needs 1 light diamond, and has 0."
  player.tab.hover(css("h1"))
  expect player.status() == "This row takes no light diamonds. Pencil in each blue cross."
}

test "hints step through every pocket in turn, and only then point out a mistake" {
  set_time_limit(120s)
  player = Player()
  laid = [middle(2, 0), light(1, 1), light(3, 0), light(4, 1), dark(5, 1), light(3, 4), light(4, 5)]
  player.tap(laid)
  var board = Mask.pebble.blank_board()
  for diamond in laid { board.lay(diamond) }

  found = pockets.find(board)
  expect found.map(pocket => pocket.crowd.size) == [1, 1, 1, 1, 3, 11]
  bare = board.outline.filter(triangle => board.is_bare(triangle))
  for pocket in found {
    player.tab.press("h")
    expect bare.filter(triangle => player.color_at(inside(triangle)) == palette.red) == pocket.crowd
    expect bare.filter(triangle => player.color_at(inside(triangle)) == palette.chalk)
      == pocket.partners
  }

  player.tab.press("h")
  expect player.status() == "The outlined diamond isn't part of the answer. Lift it."
}

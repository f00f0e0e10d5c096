import test_tabs { css }
import ./palette
import ./player { Player, Sight, inside }
import ./reader { beside_a_depth, onto_the_cursor }
import ./rules/puzzle { Puzzle }
import ./rules/samples { corner_at, dark, down, light, up }
import ./rules/plane

with test_tabs

test "keys move a cursor, lay a diamond, pencil a mark and undo" {
  player = Player()
  for key in ["right", "1", "right", "right", "p", "3"] { player.tab.press(key) }
  expect player.color_at(plane.middle(light(1, 0))) == palette.light_face
  expect player.color_at(plane.middle(dark(2, 0))) == palette.chalk
  expect player.tab.texts(css(".cursor")) == ["Row 1, triangle 3, pointing up, bare."]
  for key in ["ctrl+z", "ctrl+z"] { player.tab.press(key) }
  expect player.progress() == "0 of 25 diamonds"
}

test "an undo in the middle of a drag ends the drag" {
  player = Player()
  player.tap([light(3, 4)])
  player.point_at(inside(up(1, 0)))
  player.tab.pointer_down()
  player.point_at(inside(down(1, 0)))
  player.tab.press("ctrl+z")
  player.tab.pointer_up()
  expect player.progress() == "0 of 25 diamonds"
}

test "an inner corner gets its number only when every depth is asked for" {
  player = Player()
  player.tap([light(1, 0)])
  beside_corner = plane.position(corner_at(2, 1)) + beside_a_depth
  expect player.color_at(beside_corner) == palette.light_face
  player.tab.press("d")
  expect player.color_at(beside_corner) == palette.ink
}

test "a key shows a tag's line and says what it has, as pointing at the tag does" {
  player = Player()
  expect player.color_at(inside(down(1, 1))) == palette.slate
  player.tab.press("t")
  expect player.status() == "This row needs 1 light diamond, and has 0."
  expect player.color_at(inside(down(1, 1))) != palette.slate
}

test "the keys go through all that pointing at each tag shows, either way, and then stop" {
  set_time_limit(5m)
  puzzle = Puzzle(:pebble, 1)
  player = Player.near_end(:pebble, 12)
  at_rest = player.sight()
  var pointed = Set<Sight>()
  for tag in player.tags_for(puzzle.clues) {
    player.point_at(tag.center)
    pointed.add(player.sight())
  }

  player.tab.hover(css("h1"))
  var keyed = List<Sight>()
  for _ in puzzle.clues.light_counts.keys() {
    player.tab.press("t")
    keyed.push(player.sight())
  }

  expect Set.of(keyed) == pointed and pointed.size == keyed.size
  player.tab.press("t")
  expect player.sight() == at_rest
  player.tab.press("shift+t")
  expect player.sight() == keyed[keyed.size - 1]
}

test "keys neither rub out nor blame a pencil mark that a diamond hides" {
  player = Player()
  for key in ["right", "p", "1", "p", "3", "p", "1", "p", "3"] { player.tab.press(key) }
  expect player.color_at(plane.middle(light(1, 0))) == palette.chalk
  for key in ["3", "1"] { player.tab.press(key) }
  expect player.progress() == "1 of 25 diamonds" and player.status().starts_with("Tap between")
}

test "the cursor stays on its triangle through a turn, and then goes by the screen" {
  player = Player()
  for key in ["right", "u"] { player.tab.press(key) }
  expect player.tab.texts(css(".cursor")) == ["Row 6, triangle 7, pointing down, bare."]
  expect player.color_at(inside(down(6, 5)) + onto_the_cursor) == palette.chalk
  player.tab.press("left")
  expect player.tab.texts(css(".cursor")) == ["Row 6, triangle 6, pointing up, bare."]
  player.tab.press("1")
  expect [up(6, 5), down(6, 5)].all(half => player.color_at(inside(half)) == palette.light_face)
  player.tab.press("up")
  expect player.tab.texts(css(".cursor")) == ["Row 5, triangle 7, pointing down, bare."]
}

test "on a turned board, the cursor and the tags start at the top of the screen" {
  player = Player()
  for key in ["u", "down", "t"] { player.tab.press(key) }
  expect player.tab.texts(css(".cursor")) == ["Row 1, triangle 1, pointing up, bare."]
  expect player.status() == "This row needs 2 light diamonds, and has 0."
  expect player.color_at(inside(down(2, 0))) != player.color_at(inside(down(4, 5)))
}

test "U is listed with the other keys" {
  tab = Player().tab
  tab.click("Keyboard")
  expect tab.texts(css("details"))[0].contains("Show every depth D Turn U")
}

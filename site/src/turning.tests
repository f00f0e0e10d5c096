// The Pebble's rim is the same either way up. So a player who doesn't follow a turn names
// each place on the screen as it's named on the upright board.
import test_tabs { css, open_tab, wait }
import ./paint/colors
import ./palette
import ./player { Player, inside }
import ./reader { ring_type, small_type, tag_reach, tag_type }
import ./rules/depth
import ./rules/ids { PuzzleId }
import ./rules/masks { Mask }
import ./rules/plane { Point, position }
import ./rules/puzzle { Puzzle }
import ./rules/samples { corner_at, dark, down, is_a_deeper_way, light, middle, pebble_1, up }

with test_tabs

// These stand on the first triangle of row 1, and on the last of row 6.
const top_left = dark(1, 0)
const bottom_right = dark(6, 4)

// The rows of the screen, from 1, in which the Pebble has holes.
fn rows_with_eyes(player: Player) -> List<Int> {
  pupils = [(3, up(2, 2)), (4, down(2, 3))]
  pupils
    .filter(((_, pupil)) => player.color_at(inside(pupil)) == palette.unpainted)
    .map(((row, _)) => row)
}

test "Turn takes the outline and a diamond round, and a second turn brings them back" {
  set_time_limit(120s)
  player = Player()
  player.tap([top_left])
  before = player.sight()
  expect rows_with_eyes(player) == [3] and not player.is_pressed("Turn")
  player.tab.click("Turn")
  expect rows_with_eyes(player) == [4] and player.is_pressed("Turn")
  expect [up(6, 4), down(6, 5)].all(half => player.color_at(inside(half)) == palette.dark_face)
  expect player.color_at(plane.middle(top_left)) != palette.dark_face
  expect player.progress() == "1 of 25 diamonds"
  player.tab.click("Turn")
  expect player.sight() == before and not player.is_pressed("Turn")
}

test "a tap on a turned board lays what's under it, and Undo and Redo pass over the turns" {
  player = Player()
  player.tab.click("Turn")
  expect player.tab.is_disabled("Undo")
  player.tap([light(1, 0)])
  expect player.color_at(plane.middle(light(1, 0))) == palette.light_face
  player.point_at(plane.middle(light(4, 0)) + Point { x: tag_reach })
  expect player.status() == "This row needs 2 light diamonds, and has 1."
  player.tab.click("Turn")
  expect [up(6, 5), down(6, 5)].all(half => player.color_at(inside(half)) == palette.light_face)
  player.tab.click("Undo")
  expect player.progress() == "0 of 25 diamonds" and rows_with_eyes(player) == [3]
  expect player.tab.is_disabled("Undo")
  for button in ["Turn", "Redo"] { player.tab.click(button) }
  expect player.color_at(plane.middle(light(1, 0))) == palette.light_face
    and rows_with_eyes(player) == [4]
}

test "on each mask when it's turned, a tap's diamond is drawn under the pointer" {
  set_time_limit(5m)
  mask = Mask.all[each(0..Mask.all.size)]
  player = Player.resuming(mask).turn()
  pairings = mask.blank_board().open_diamonds()
  for diamond in [0, pairings.size / 3, pairings.size - 1].map(at => pairings[at]) {
    player.tap([diamond])
    face = colors.material_of(mask).color(diamond.shade)
    expect colors.rgb(player.color_at(plane.middle(diamond))) == face
    expect player.saved_board(PuzzleId { mask }).diamonds() == [diamond]
    player.tap([diamond])
  }
}

test "a drag and the pencil work on a turned board, and a mark turns back with it" {
  player = Player()
  player.tab.click("Turn")
  player.point_at(inside(up(1, 0)))
  player.tab.pointer_down()
  player.point_at(inside(down(2, 0)))
  player.tab.pointer_up()
  player.tab.click("Pencil")
  player.tap([bottom_right])
  expect player.color_at(plane.middle(light(2, 0))) == palette.light_face
  expect player.color_at(plane.middle(bottom_right)) == palette.chalk
  expect player.saved_board(pebble_1)
    == Mask.pebble.board_with(diamonds: [light(5, 5), light(6, 5)], marks: [top_left])
  player.tab.click("Turn")
  expect player.color_at(plane.middle(top_left)) == palette.chalk
}

test "a turn drops a drag or a press that's under way" {
  player = Player()
  player.point_at(inside(up(1, 0)))
  player.tab.pointer_down()
  if each(true, false) { player.point_at(inside(down(1, 0))) }
  player.tab.press("u")
  player.point_at(inside(down(3, 0)))
  player.tab.pointer_up()
  expect player.progress() == "0 of 25 diamonds" and player.tab.is_disabled("Undo")
  expect rows_with_eyes(player) == [4]
}

test "a pointer that stays still through a turn aims at what's now under it" {
  player = Player()
  player.point_at(plane.middle(light(1, 0)))
  (aimed, plain) = (player.color_at(inside(down(1, 0))), player.color_at(inside(down(3, 0))))
  player.tab.press("u")
  expect player.color_at(inside(up(1, 0))) == aimed and aimed != plain
  expect player.color_at(inside(up(6, 5))) == plain
}

test "a hint stays through a turn, and goes round with its diamond" {
  player = Player()
  player.tap([top_left])
  player.tab.click("Hint")
  (first_side, last_side) = (plane.middle(middle(1, 0)), plane.middle(middle(7, 5)))
  said = "The outlined diamond isn't part of the answer. Lift it."
  expect player.status() == said and player.color_at(first_side) == palette.red
  player.tab.click("Turn")
  expect player.status() == said and player.color_at(last_side) == palette.red
  expect player.color_at(first_side) != palette.red
  player.tab.click("Do it")
  expect player.progress() == "0 of 25 diamonds" and rows_with_eyes(player) == [4]
}

test "a pocket's triangles are called upward or downward as they're drawn" {
  player = Player()
  player.tap([middle(2, 0), light(1, 1)])
  player.tab.click("Hint")
  said = "This upward triangle has no downward one left to pair with."
  expect player.status() == said and player.color_at(inside(up(1, 0))) == palette.red
  player.tab.click("Turn")
  expect player.status() == "This downward triangle has no upward one left to pair with."
  expect player.color_at(inside(down(6, 5))) == palette.red
  player.tab.click("Turn")
  expect player.status() == said
  for button in ["Turn", "Next hint"] { player.tab.click(button) }
  expect player.status().contains("upward triangles can reach only")
}

test "two turns bring back whatever was on show" {
  set_time_limit(5m)
  keys = each("right 2 d h h", "right p 1 p 1 t t", "right p 1 p 1")
  player = Player()
  for key in keys.split(' ') { player.tab.press(key) }
  player.point_at(inside(up(3, 4)))
  before = player.sight()
  for key in ["u", "u"] { player.tab.press(key) }
  expect player.sight() == before
}

test "each tag and depth goes round with its line or corner, and can be read there" {
  set_time_limit(5m)
  mask = each(Mask.cat, Mask.sun)
  puzzle = Puzzle(mask, 1)
  player = Player.near_end(mask, 1).turn()
  player.look_closely()
  player.tab.click("Show every depth")
  for tag in player.tags_for(puzzle.clues) {
    expect player.number_at(tag.center, tag_type) == tag.wanted
  }

  clues = (puzzle.clues.rim.values() + puzzle.clues.depths.values()).sorted()
  for corner, upright in depth.of_picture(puzzle.answer) {
    size = if puzzle.clues.depths.has(corner) { ring_type } else { small_type }
    expect player.number_at(position(corner), size) == clues[0] + clues[clues.size - 1] - upright
  }
}

test "either way up, the numbers on the canvas follow the convention over every diamond" {
  set_time_limit(5m)
  puzzle = Puzzle(:cat, 1)
  upright = Player.near_end(:cat, 1)
  player = if each(false, true) { upright.turn() } else { upright }
  player.look_closely()
  player.tab.click("Show every depth")
  shown = Map.of(puzzle.answer.corners(), corner => {
    size = if puzzle.clues.depths.has(corner) { ring_type } else { small_type }
    (corner, player.number_at(position(corner), size) else panic("a depth can't be read"))
  })

  pixels = Map.of(puzzle.answer.corners(), corner => (corner, player.pixel(position(corner))))
  for diamond in puzzle.answer.diamonds() {
    corners = diamond.corners()

    // The last of these goes across the middle.
    for (start, end, change) in [(0, 1, 1), (1, 2, 1), (2, 3, 1), (3, 0, 1), (0, 2, -2)] {
      (from, to) = (corners[start], corners[end])
      step = (pixels[to] - pixels[from]).limited_to(1.0)
      expect shown[to] - shown[from] == if is_a_deeper_way(step) { change } else { -change }
    }
  }
}

test "the Pebble's top rim reads 3, 2, 1, 0 either way up, and its ring changes to suit" {
  set_time_limit(120s)
  player = Player()
  player.look_closely()
  (top_rim, ring) = ([1, 2, 3, 4].map(column => corner_at(column, 0)), position(corner_at(3, 1)))
  turned = player.turn()
  expect top_rim.map(corner => player.depth_at(corner) else -1) == [3, 2, 1, 0]
  expect turned.number_at(ring, ring_type) == 3
  player.tab.click("Turn")
  expect top_rim.map(corner => player.depth_at(corner) else -1) == [3, 2, 1, 0]
  expect player.number_at(ring, ring_type) == 0
}

test "a depth that's nearer than every clue is deeper than them all once it's turned" {
  set_time_limit(120s)
  player = Player()
  player.look_closely()
  player.tab.click("Show every depth")
  player.tap([light(3, 0)])
  expect player.depth_at(corner_at(4, 1)) == -1
  expect player.turn().depth_at(corner_at(4, 1)) == 4
}

test "a hint about a run is drawn and told in the depths that a turned board shows" {
  set_time_limit(120s)
  player = Player { tab: open_tab("/?mask=cat&grade=deep&no=3"), mask: :cat }
  player.look_closely()
  for _ in 0..9 { player.tab.press("h") }
  ending = "so 1 diamond crosses it. There's only just room."
  expect player.status()
    == "Plain edges would take the blue line from depth 3 to 4. It ends at 1, {ending}"
  turned = player.turn()
  expect player.status()
    == "Plain edges would take the blue line from depth 4 to 5. It ends at 2, {ending}"
  top_rim = [10, 9, 8, 7, 6].map(column => corner_at(column, 9))
  expect top_rim.map(corner => turned.depth_at(corner) else -1) == [5, 4, 3, 2, 1]

  // The last two are the blue line's lower left end and its upper right.
  rings = [(8, 7), (6, 7), (7, 5), (5, 3), (8, 4), (8, 5)].map(it => corner_at(it.0, it.1))
  expect rings.map(ring => turned.number_at(position(ring), ring_type) else -1)
    == [1, 5, 4, 0, 4, 2]
}

test "a turn isn't saved, linked to or listed, and a new puzzle or a reload is upright" {
  player = Player()
  saved = player.saved_bookmarks()
  for button in ["Turn", "Copy link", "Book"] { player.tab.click(button) }
  expect player.entries().is_empty()
  expect player.tab.stored_keys(:unsent) == ["progress"] and player.saved_bookmarks() == saved
  expect player.tab.copied()?.ends_with("/?mask=pebble&grade=classic&no=1") == true
  player.tab.click("Close")
  expect rows_with_eyes(player) == [4]
  player.tab.click("New puzzle for this mask")
  expect player.title() == "Pebble no. 2" and rows_with_eyes(player) == [3]
  player.tab.click("Turn")
  expect rows_with_eyes(player) == [4]
  player.tab.reload()
  wait(200ms)
  expect rows_with_eyes(player) == [3] and not player.is_pressed("Turn")
}

test "leaving a puzzle sets it upright, but clearing it or choosing it again doesn't" {
  set_time_limit(120s)
  player = Player()
  player.tap([top_left])
  for button in ["Turn", "Clear", "Clear the board", "Pebble"] { player.tab.click(button) }
  player.look_up("Classic", "1")
  expect rows_with_eyes(player) == [4]
  for button in ["Cat", "Pebble"] { player.tab.click(button) }
  expect rows_with_eyes(player) == [3]
}

test "a turn belongs to one tab, which stays turned when it takes up another's move" {
  (first, second) = (Player(), Player())
  first.tab.click("Turn")
  second.tap([top_left])
  wait(100ms)
  expect rows_with_eyes(second) == [3]
    and second.color_at(plane.middle(top_left)) == palette.dark_face
  expect rows_with_eyes(first) == [4]
    and first.color_at(plane.middle(bottom_right)) == palette.dark_face
  first.tab.click("Turn")
  wait(100ms)
  expect second.tab.is_enabled("Undo") and second.progress() == "1 of 25 diamonds"
}

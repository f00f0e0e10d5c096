import test_tabs { css }
import ./player { Player }
import ./rules/samples { dark, light, middle, pebble_1 }

with test_tabs

test "choosing the open mask again loses nothing" {
  player = Player()
  player.tab.set_storage_full(each(false, true))
  player.tap([light(3, 4)])
  player.tab.click("Pebble")
  expect player.progress() == "1 of 25 diamonds" and player.tab.is_enabled("Undo")
}

test "a new puzzle doesn't ask, and the last one keeps its work, out of Undo's reach" {
  player = Player()
  player.tap([light(3, 4)])
  player.tab.click("New puzzle for this mask")
  expect player.tab.count(css("dialog")) == 0 and player.tab.is_disabled("Undo")
  player.tab.press("ctrl+z")
  player.tab.reload()
  expect player.title() == "Pebble no. 2" and player.progress() == "0 of 25 diamonds"
  expect player.saved_board(pebble_1).diamonds() == [light(3, 4)]
}

test "Clear asks first, and declining keeps the board and what can be redone" {
  player = Player()
  player.tap([light(3, 4), dark(4, 0), middle(5, 5)])
  player.tab.click("Undo")
  player.tab.click("Clear")
  expect player.progress() == "2 of 25 diamonds"
  if each(true, false) { player.tab.click("Cancel") } else { player.tab.press("escape") }
  expect player.progress() == "2 of 25 diamonds"
  player.tab.click("Redo")
  expect player.progress() == "3 of 25 diamonds"
  player.tab.click("Clear")
  player.tab.click("Clear the board")
  expect player.progress() == "0 of 25 diamonds" and player.tab.is_disabled("Clear")
  player.tab.click("Undo")
  expect player.progress() == "3 of 25 diamonds"
}

test "keys don't reach the board while a question is open" {
  set_time_limit(120s)
  player = Player()
  for key in ["right", "1"] { player.tab.press(key) }
  before = player.saved_board(pebble_1)
  player.tab.click("Clear")
  for key in ["ctrl+z", "ctrl+shift+z", "1", "3", "h", "h"] {
    player.tab.press(key)
    expect player.saved_board(pebble_1) == before
  }

  player.tab.click("Cancel")
  player.tab.press("ctrl+z")
  expect player.progress() == "0 of 25 diamonds"
}

test "the key for Undo works straight after Clear" {
  player = Player()
  player.tap([light(3, 4)])
  player.tab.click("Clear")
  player.tab.click("Clear the board")
  player.tab.press("ctrl+z")
  expect player.progress() == "1 of 25 diamonds"
}

test "no one press of any button loses work, whether that's diamonds or only marks" {
  set_time_limit(120s)
  one: List<Diamond> = [light(3, 4)]
  (diamonds, marks) = each((one, List<Diamond>()), (List<Diamond>(), one))
  player = Player()
  player.miss_a_save(pebble_1, diamonds: diamonds, marks: marks)
  player.tab.reload()
  buttons = [".segmented", ".tool-icons", ".buttons", ".masthead", ".shelf"].flat_map(group => {
    count = player.tab.count(css("{group} > button"))
    List.filled_by(count, at => css("{group} > button:nth-of-type({at + 1})"))
  })

  expect buttons.size == player.tab.count(css("button"))
  for button in buttons {
    if player.tab.is_enabled(button) { player.tab.click(button) }
    player.tab.reload()
    expect player.saved_board(pebble_1) == Mask.pebble.board_with(diamonds: diamonds, marks: marks)
  }
}

fn pressed_buttons(player: Player) -> List<Str> {
  ["Diamond", "Pencil", "Show every depth", "Turn"].filter(button => player.is_pressed(button))
}

test "the tool and Show every depth outlast a change of mask, but not a reload" {
  player = Player()
  for button in ["Pencil", "Show every depth", "Turn"] { player.tab.click(button) }
  expect pressed_buttons(player) == ["Pencil", "Show every depth", "Turn"]
  player.tab.click("Cat")
  expect pressed_buttons(player) == ["Pencil", "Show every depth"]
  player.tab.reload()
  expect player.title() == "Cat no. 1" and pressed_buttons(player) == ["Diamond"]
}

test "Next mask opens that mask's latest puzzle" {
  set_time_limit(120s)
  player = Player()
  player.tab.set_frame_rate(10)
  player.tab.click("Cat")
  player.look_up("Deep", "3")
  player.tab.click("Pebble")
  player.tap(Puzzle(:pebble, 1).answer.diamonds())
  player.tab.click("Next mask")
  expect player.title() == "Deep Cat no. 3"
}

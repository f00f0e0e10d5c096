// Work outlasts a reload, and waits while storage is full.
import random
import test_tabs { wait }
import ./player { Player }
import ./rules/samples { dark, light, middle, pebble_1 }

with test_tabs

const failed_save = "Your changes couldn't be saved on this device."

test "each mask keeps its own work, across a reload" {
  player = Player()
  player.tap([light(3, 4)])
  player.tab.click("Owl")
  expect player.progress() == "0 of 59 diamonds" and player.tab.is_disabled("Undo")
  player.tab.reload()
  expect player.tab.is_visible("Owl no. 1")
  player.tab.click("Pebble")
  expect player.progress() == "1 of 25 diamonds"
}

// A test can't kill its browser, so this asks where the move went.
test "a move is kept in the area of storage that outlasts a crash" {
  player = Player()
  player.tap([light(3, 4)])
  expect player.tab.stored_keys(:unsent) == ["progress", "puzzle/pebble/classic/1"]
}

test "moves that storage has no room for stay in play, and are saved once it has" {
  player = Player()
  player.tab.set_storage_full(true)
  player.tap([light(3, 4), dark(4, 0)])
  player.tab.click("Owl")
  player.tab.click("Pebble")
  player.tab.set_storage_full(false)
  player.tap([middle(5, 5)])
  player.tab.reload()
  expect player.progress() == "3 of 25 diamonds"
}

test "a move that couldn't be saved is told of until it is, even from another puzzle" {
  player = Player()
  player.tab.set_storage_full(true)
  player.tap([light(3, 4)])
  expect player.tab.is_visible(failed_save)
  player.tab.click("New puzzle for this mask")
  player.tab.click("Try again")
  expect player.tab.is_visible(failed_save)
  player.tab.set_storage_full(false)
  wait(1s)
  player.tab.click("Try again")
  wait(1s)
  expect not player.tab.is_visible(failed_save)
  expect player.saved_board(pebble_1).diamonds() == [light(3, 4)]
}

test "a change of puzzle that couldn't be saved is told of, and Try again saves it" {
  player = Player()
  player.tab.set_storage_full(true)
  player.tab.click("Cat")
  expect player.title() == "Cat no. 1" and player.notices() == [failed_save]
  player.tab.set_storage_full(false)
  player.tab.click("Try again")
  expect player.notices().is_empty()
  player.tab.reload()
  expect player.title() == "Cat no. 1"
}

test "a dismissed notice comes back at the next move that can't be saved, and only once" {
  set_time_limit(120s)
  player = Player()
  player.tab.set_storage_full(true)
  player.tap([light(3, 4)])
  player.tab.click("Dismiss")
  expect player.notices().is_empty()
  for diamond in [dark(4, 0), middle(5, 5)] {
    player.tap([diamond])
    expect player.notices() == [failed_save]
  }

  for button in ["Dismiss", "Cat"] { player.tab.click(button) }
  Player { ..player, mask: :cat }.tap([light(3, 2)])
  expect player.notices() == [failed_save]
  player.tab.set_storage_full(false)
  player.tab.click("Try again")
  expect player.notices().is_empty()
  player.tab.reload()
  expect player.progress() == "1 of 49 diamonds"
  player.tab.click("Pebble")
  expect player.progress() == "3 of 25 diamonds"
}

test "whatever came before, each kind of move brings one notice if storage is full, or else none" {
  set_time_limit(5m)
  var rng = random.new(each(1, 2))
  player = Player()
  for _ in 0..4 {
    // Each of these moves makes the next one possible.
    for move in ["tap", "Undo", "Redo", "Clear,Clear the board", "Hint,Do it"] {
      for button in ["Try again", "Dismiss", "Pebble"] {
        if rng.chance(0.4) and player.tab.is_visible(button) { player.tab.click(button) }
      }

      is_full = rng.chance(0.75)
      player.tab.set_storage_full(is_full)
      for button in move.split(',') {
        if button == "tap" { player.tap([dark(4, 0)]) } else { player.tab.click(button) }
      }

      expect player.notices() == if is_full { [failed_save] } else { [] }
    }

    player.tab.click("New puzzle for this mask")
  }
}

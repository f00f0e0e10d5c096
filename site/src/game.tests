import random
import test_tabs { css, open_blank_tab, role, wait }
import ./player { Player }
import ./rules/ids { PuzzleId }
import ./rules/masks { Mask }
import ./rules/progress { Work }
import ./rules/puzzle { Puzzle }
import ./rules/samples { dark, light, middle }

with test_tabs

const pebble_1 = PuzzleId { mask: :pebble }
const failed_save = "Your changes couldn't be saved on this device."
const lost_moves = "Another tab changed a puzzle, so your unsaved moves on it were lost."

test "each mask keeps its own work, across a reload" {
  player = Player()
  player.tap([light(3, 4)])
  player.tab.click("Owl")
  expect player.progress() == "0 of 59 diamonds" and player.tab.is_disabled("Undo")
  player.tab.reload()
  expect player.tab.is_visible("Owl no. 1")
  player.tab.click("Pebble")
  expect player.progress() == "1 of 25 diamonds"
}

test "choosing the open mask again loses nothing" {
  player = Player()
  player.tab.set_storage_full(each(false, true))
  player.tap([light(3, 4)])
  player.tab.click("Pebble")
  expect player.progress() == "1 of 25 diamonds" and player.tab.is_enabled("Undo")
}

test "moves that storage has no room for stay in play, and are saved once it has" {
  player = Player()
  player.tab.set_storage_full(true)
  player.tap([light(3, 4), dark(4, 0)])
  player.tab.click("Owl")
  player.tab.click("Pebble")
  player.tab.set_storage_full(false)
  player.tap([middle(5, 5)])
  player.tab.reload()
  expect player.progress() == "3 of 25 diamonds"
}

test "a move that couldn't be saved is told of until it is, even from another puzzle" {
  player = Player()
  player.tab.set_storage_full(true)
  player.tap([light(3, 4)])
  expect player.tab.is_visible(failed_save)
  player.tab.click("New puzzle for this mask")
  player.tab.click("Try again")
  expect player.tab.is_visible(failed_save)
  player.tab.set_storage_full(false)
  wait(1s)
  player.tab.click("Try again")
  wait(1s)
  expect not player.tab.is_visible(failed_save)
  expect player.saved_board(pebble_1).diamonds() == [light(3, 4)]
}

test "a dismissed notice comes back at the next move that can't be saved, and only once" {
  set_time_limit(120s)
  player = Player()
  player.tab.set_storage_full(true)
  player.tap([light(3, 4)])
  player.tab.click("Dismiss")
  expect player.notices().is_empty()
  for diamond in [dark(4, 0), middle(5, 5)] {
    player.tap([diamond])
    expect player.notices() == [failed_save]
  }

  for button in ["Dismiss", "Cat"] { player.tab.click(button) }
  Player { ..player, mask: :cat }.tap([light(3, 2)])
  expect player.notices() == [failed_save]
  player.tab.set_storage_full(false)
  player.tab.click("Try again")
  expect player.notices().is_empty()
  player.tab.reload()
  expect player.progress() == "1 of 49 diamonds"
  player.tab.click("Pebble")
  expect player.progress() == "3 of 25 diamonds"
}

test "whatever came before, each kind of move brings one notice if storage is full, or else none" {
  set_time_limit(5m)
  var rng = random.new(each(1, 2))
  player = Player()
  for _ in 0..4 {
    // Each of these moves makes the next one possible.
    for move in ["tap", "Undo", "Redo", "Clear,Clear the board", "Hint,Do it"] {
      for button in ["Try again", "Dismiss", "Pebble"] {
        if rng.chance(0.4) and player.tab.is_visible(button) { player.tab.click(button) }
      }

      is_full = rng.chance(0.75)
      player.tab.set_storage_full(is_full)
      for button in move.split(',') {
        if button == "tap" { player.tap([dark(4, 0)]) } else { player.tab.click(button) }
      }

      expect player.notices() == if is_full { [failed_save] } else { [] }
    }

    player.tab.click("New puzzle for this mask")
  }
}

// A test can't kill its browser, so this asks where the move went.
test "a move is kept in the area of storage that outlasts a crash" {
  player = Player()
  player.tap([light(3, 4)])
  expect player.tab.stored_keys(:unsent) == ["progress", "puzzle/pebble/classic/1"]
}

test "a new puzzle doesn't ask, and the last one keeps its work, out of Undo's reach" {
  player = Player()
  player.tap([light(3, 4)])
  player.tab.click("New puzzle for this mask")
  expect player.tab.count(css("dialog")) == 0 and player.tab.is_disabled("Undo")
  player.tab.press("ctrl+z")
  player.tab.reload()
  expect player.title() == "Pebble no. 2" and player.progress() == "0 of 25 diamonds"
  expect player.saved_board(pebble_1).diamonds() == [light(3, 4)]
}

test "Clear asks first, and declining keeps the board and what can be redone" {
  player = Player()
  player.tap([light(3, 4), dark(4, 0), middle(5, 5)])
  player.tab.click("Undo")
  player.tab.click("Clear")
  expect player.progress() == "2 of 25 diamonds"
  if each(true, false) { player.tab.click("Cancel") } else { player.tab.press("escape") }
  expect player.progress() == "2 of 25 diamonds"
  player.tab.click("Redo")
  expect player.progress() == "3 of 25 diamonds"
  player.tab.click("Clear")
  player.tab.click("Clear the board")
  expect player.progress() == "0 of 25 diamonds" and player.tab.is_disabled("Clear")
  player.tab.click("Undo")
  expect player.progress() == "3 of 25 diamonds"
}

test "keys don't reach the board while a question is open" {
  set_time_limit(120s)
  player = Player()
  for key in ["right", "1"] { player.tab.press(key) }
  before = player.saved_board(pebble_1)
  player.tab.click("Clear")
  for key in ["ctrl+z", "ctrl+shift+z", "1", "3", "h", "h"] {
    player.tab.press(key)
    expect player.saved_board(pebble_1) == before
  }

  player.tab.click("Cancel")
  player.tab.press("ctrl+z")
  expect player.progress() == "0 of 25 diamonds"
}

test "the key for Undo works straight after Clear" {
  player = Player()
  player.tap([light(3, 4)])
  player.tab.click("Clear")
  player.tab.click("Clear the board")
  player.tab.press("ctrl+z")
  expect player.progress() == "1 of 25 diamonds"
}

test "no one press of any button loses work, whether that's diamonds or only marks" {
  set_time_limit(120s)
  work = each(Work { diamonds: [light(3, 4)] }, Work { marks: [light(3, 4)] })
  player = Player()
  player.miss_a_save(pebble_1, work)
  player.tab.reload()
  buttons = [".segmented", ".tool-icons", ".buttons", ".masthead", ".shelf"].flat_map(group => {
    count = player.tab.count(css("{group} > button"))
    List.filled_by(count, at => css("{group} > button:nth-of-type({at + 1})"))
  })

  expect buttons.size == player.tab.count(css("button"))
  for button in buttons {
    if player.tab.is_enabled(button) { player.tab.click(button) }
    player.tab.reload()
    expect player.saved_board(pebble_1) == work.board(:pebble)
  }
}

test "two tabs share one board, and neither can undo the other's work" {
  (first, second) = (Player(), Player())
  first.tap([light(3, 4)])
  second.tap([dark(4, 0)])
  wait(100ms)
  expect first.progress() == "2 of 25 diamonds" and first.tab.is_disabled("Undo")
  expect first.notices().is_empty() and second.notices().is_empty()
}

test "another tab's move costs unsaved moves but not their win, and the page says so" {
  set_time_limit(120s)
  (first, second) = (Player(), Player())
  first.tab.set_storage_full(true)
  first.tap(Puzzle(:pebble, 1).answer.diamonds())
  (chosen, shown) =
    each(("Pebble, solved", "Pebble no. 1 1 of 25 diamonds"), ("Cat", "Cat no. 1 0 of 49 diamonds"))
  first.tab.click(chosen)
  first.tab.set_storage_full(false)
  second.tap([light(3, 4)])
  wait(100ms)
  expect first.tab.texts(css(".puzzle-name")) == [shown] and first.tab.is_visible("Pebble, solved")
  if first.tab.is_visible("Try again") { first.tab.click("Try again") }
  expect first.notices() == [lost_moves] and second.notices().is_empty()
  first.tab.reload()
  for button in ["Pebble, solved", "Book"] { first.tab.click(button) }
  expect first.entries() == ["Classic no. 1 1 of 25 diamonds"]
  expect first.tab.is_visible(role(:img, "Won"))
}

test "lost moves are told of by one notice, which stays until it's dismissed" {
  set_time_limit(120s)
  player = Player()
  for (at, diamond) in [(0, dark(4, 0)), (1, middle(5, 5)), (2, light(2, 1))] {
    player.tab.set_storage_full(true)
    player.tap([light(3, 4)])
    player.tab.set_storage_full(false)
    player.miss_a_save(pebble_1, Work { diamonds: [diamond] })
    player.tab.click("Try again")
    wait(1m)
    expect player.notices() == [lost_moves] and player.progress() == "1 of 25 diamonds"
    if at == 1 {
      player.tab.click("Dismiss")
      expect player.notices().is_empty()
    }
  }
}

test "a tab that missed another's save doesn't write over it" {
  player = Player()
  player.miss_a_save(pebble_1, Work { diamonds: [dark(4, 0), middle(5, 5)] })
  player.tap([light(3, 4)])
  player.tab.reload()
  expect player.title() == "Pebble no. 1" and player.progress() == "2 of 25 diamonds"
  expect not player.saved_board(pebble_1).has(light(3, 4))
}

test "a missed save of another puzzle doesn't cost a move on this one" {
  player = Player()
  player.miss_a_save(PuzzleId { mask: each(Mask.owl, Mask.pebble), number: 2 }, Work {})
  player.tap([light(3, 4), dark(4, 0)])
  expect player.progress() == "2 of 25 diamonds"
}

test "whatever is done after a missed save, that save survives, and the page shows what's kept" {
  set_time_limit(120s)
  (buttons, outcome) = each(
    ("Undo", "Pebble no. 1 0 of 25 diamonds"),
    ("Redo", "Pebble no. 1 2 of 25 diamonds"),
    ("Clear,Clear the board", "Pebble no. 1 0 of 25 diamonds"),
    ("Hint,Do it", "Pebble no. 1 0 of 25 diamonds"),
    ("New puzzle for this mask", "Pebble no. 2 0 of 25 diamonds"),
    ("Cat,Pebble", "Pebble no. 1 1 of 25 diamonds"),
  )

  missed = PuzzleId { mask: each(Mask.pebble, Mask.owl) }
  player = Player()
  player.tap([light(3, 4), dark(4, 0)])
  player.tab.click("Undo")
  theirs = Work { diamonds: [light(2, 1), light(3, 1), light(4, 1)] }
  player.miss_a_save(missed, theirs)
  for button in buttons.split(',') { player.tab.click(button) }
  expect player.saved_board(missed) == theirs.board(missed.mask)
  is_on_theirs = missed == pebble_1 and not buttons.starts_with("New puzzle")
  wanted = if is_on_theirs { "Pebble no. 1 3 of 25 diamonds" } else { outcome }
  expect player.tab.texts(css(".puzzle-name")) == [wanted]
  player.tab.reload()
  expect player.tab.texts(css(".puzzle-name")) == [wanted]
}

test "New puzzle and the shelf go by a save that the tab missed" {
  (buttons, wanted) = each(("New puzzle for this mask", 3), ("Cat,Pebble", 2), ("Pebble", 1))
  player = Player()
  player.miss_a_save(PuzzleId { ..pebble_1, number: 2 }, Work { marks: [light(3, 4)] })
  for button in buttons.split(',') { player.tab.click(button) }
  expect player.title() == "Pebble no. {wanted}"
}

test "a tab that's still running the last version loses none of the book" {
  player = Player()
  player.tap([light(3, 4)])
  player.tab.store(:unsent, "progress", `{"works":[["cat",{"number":2}]],"last_mask":"cat"}`)
  expect player.title() == "Pebble no. 1" and player.progress() == "1 of 25 diamonds"
  player.tab.reload()
  expect player.title() == "Cat no. 2"
  player.tab.click("Pebble")
  expect player.progress() == "1 of 25 diamonds"
}

test "an old save opens with its work even if its number is out of range" {
  number = each(0, -3, 5_000_000_000)
  player = Player.resuming(:pebble, Work { number, diamonds: [light(3, 4)] })
  player.tap([dark(4, 0)])
  player.tab.reload()
  expect player.title() == "Pebble no. {number}" and player.progress() == "2 of 25 diamonds"
  player.tab.click("New puzzle for this mask")
  expect player.title() == "Pebble no. 1"
}

// This is Pebble no. 2 as the first version saved it. Its last diamond is penciled out by mistake.
const first_save: [u8] = embed "golden/first_save.json"

test "a game that the first version saved can still be finished" {
  player = Player { tab: open_blank_tab() }
  player.tab.store(:local, "progress", first_save.utf8_lossy())
  player.tab.visit("/")
  wait(200ms)
  expect player.tab.is_visible("Pebble no. 2")
  for tool in ["Diamond", "Pencil", "Diamond"] {
    expect player.progress() == "24 of 25 diamonds"
    player.tab.click(tool)
    player.tap([middle(6, 5)])
  }

  player.tab.reload()
  expect player.progress() == "Solved"
  player.tab.click("Owl, solved")
  expect player.tab.is_visible("Owl no. 7")
}

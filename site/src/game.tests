import test_tabs { css, open_blank_tab, wait }
import ./player { Player }
import ./rules/masks { Mask }
import ./rules/progress { Work }
import ./rules/samples { dark, light, middle }

with test_tabs

test "each mask keeps its own work, across a reload" {
  player = Player()
  player.tap([light(3, 4)])
  player.tab.click("Owl")
  expect player.progress() == "0 of 59 diamonds" and player.tab.is_disabled("Undo")
  player.tab.reload()
  expect player.tab.is_visible("Owl no. 1")
  player.tab.click("Pebble")
  expect player.progress() == "1 of 25 diamonds"
}

test "choosing the open mask again loses nothing" {
  player = Player()
  player.tab.set_storage_full(each(false, true))
  player.tap([light(3, 4)])
  player.tab.click("Pebble")
  expect player.progress() == "1 of 25 diamonds" and player.tab.is_enabled("Undo")
}

test "moves that storage has no room for stay in play, and are saved once it has" {
  player = Player()
  player.tab.set_storage_full(true)
  player.tap([light(3, 4), dark(4, 0)])
  player.tab.click("Owl")
  player.tab.click("Pebble")
  player.tab.set_storage_full(false)
  player.tap([middle(5, 5)])
  player.tab.reload()
  expect player.progress() == "3 of 25 diamonds"
}

// A test can't kill its browser, so this asks where the move went.
test "a move is kept in the area of storage that outlasts a crash" {
  player = Player()
  player.tap([light(3, 4)])
  expect player.tab.stored_keys(:unsent) == ["progress"]
}

test "a new puzzle asks before it throws work away" {
  player = Player()
  player.tap([light(3, 4)])
  player.tab.click("New puzzle for this mask")
  player.tab.click("Cancel")
  expect player.tab.is_visible("Pebble no. 1") and player.progress() == "1 of 25 diamonds"
  player.tab.click("New puzzle for this mask")
  player.tab.click("New puzzle")
  player.tab.reload()
  expect player.tab.is_visible("Pebble no. 2") and player.progress() == "0 of 25 diamonds"
}

test "Clear asks first, and declining keeps the board and what can be redone" {
  player = Player()
  player.tap([light(3, 4), dark(4, 0), middle(5, 5)])
  player.tab.click("Undo")
  player.tab.click("Clear")
  expect player.progress() == "2 of 25 diamonds"
  if each(true, false) { player.tab.click("Cancel") } else { player.tab.press("escape") }
  expect player.progress() == "2 of 25 diamonds"
  player.tab.click("Redo")
  expect player.progress() == "3 of 25 diamonds"
  player.tab.click("Clear")
  player.tab.click("Clear the board")
  expect player.progress() == "0 of 25 diamonds" and player.tab.is_disabled("Clear")
  player.tab.click("Undo")
  expect player.progress() == "3 of 25 diamonds"
}

test "keys don't reach the board while a question is open" {
  set_time_limit(120s)
  player = Player()
  for key in ["right", "1"] { player.tab.press(key) }
  before = player.saved()
  player.tab.click(each("Clear", "New puzzle for this mask"))
  for key in ["ctrl+z", "ctrl+shift+z", "1", "3", "h", "h"] {
    player.tab.press(key)
    expect player.saved() == before
  }

  player.tab.click("Cancel")
  player.tab.press("ctrl+z")
  expect player.progress() == "0 of 25 diamonds"
}

test "the key for Undo works straight after Clear" {
  player = Player()
  player.tap([light(3, 4)])
  player.tab.click("Clear")
  player.tab.click("Clear the board")
  player.tab.press("ctrl+z")
  expect player.progress() == "1 of 25 diamonds"
}

test "no one press of any button loses work, whether that's diamonds or only marks" {
  set_time_limit(120s)
  work = each(Work { diamonds: [light(3, 4)] }, Work { marks: [light(3, 4)] })
  player = Player.resuming(:pebble, work)
  buttons = [".masthead", ".segmented", ".tool-icons", ".buttons", ".shelf"].flat_map(group => {
    count = player.tab.count(css("{group} > button"))
    List.filled_by(count, at => css("{group} > button:nth-of-type({at + 1})"))
  })

  expect buttons.size == player.tab.count(css("button"))
  for button in buttons {
    if player.tab.is_enabled(button) { player.tab.click(button) }
    player.tab.reload()
    expect player.saved().work_on(:pebble) == work
  }
}

test "two tabs share one board, and neither can undo the other's work" {
  (first, second) = (Player(), Player())
  first.tap([light(3, 4)])
  second.tap([dark(4, 0)])
  wait(100ms)
  expect first.progress() == "2 of 25 diamonds" and first.tab.is_disabled("Undo")
}

test "a tab that missed another's save doesn't write over it" {
  player = Player()
  player.miss_a_save(:pebble, Work { number: 2, diamonds: [dark(4, 0), middle(5, 5)] })
  player.tap([light(3, 4)])
  player.tab.reload()
  expect player.tab.is_visible("Pebble no. 2") and player.progress() == "2 of 25 diamonds"
}

test "a missed save of another mask doesn't cost a move on this one" {
  player = Player()
  player.miss_a_save(:owl, Work { number: 2 })
  player.tap([light(3, 4), dark(4, 0)])
  expect player.progress() == "2 of 25 diamonds"
}

test "whatever is done after a missed save, that save survives, and the page shows what's kept" {
  set_time_limit(120s)
  (buttons, outcome) = each(
    ("Undo", "Pebble no. 1 0 of 25 diamonds"),
    ("Redo", "Pebble no. 1 2 of 25 diamonds"),
    ("Clear,Clear the board", "Pebble no. 1 0 of 25 diamonds"),
    ("Hint,Do it", "Pebble no. 1 0 of 25 diamonds"),
    ("New puzzle for this mask,New puzzle", "Pebble no. 2 0 of 25 diamonds"),
    ("Cat,Pebble", "Pebble no. 1 1 of 25 diamonds"),
  )

  missed = each(Mask.pebble, Mask.owl)
  player = Player()
  player.tap([light(3, 4), dark(4, 0)])
  player.tab.click("Undo")
  theirs = Work { number: 5, diamonds: [light(2, 1)] }
  player.miss_a_save(missed, theirs)
  for button in buttons.split(',') { player.tab.click(button) }
  expect player.saved().work_on(missed) == theirs
  wanted = if missed == :pebble { "Pebble no. 5 1 of 25 diamonds" } else { outcome }
  expect player.tab.texts(css(".puzzle-name")) == [wanted]
  player.tab.reload()
  expect player.tab.texts(css(".puzzle-name")) == [wanted]
}

// This is Pebble no. 2 as the first version saved it. Its last diamond is penciled out by mistake.
const first_save: [u8] = embed "golden/first_save.json"

test "a game that the first version saved can still be finished" {
  player = Player { tab: open_blank_tab() }
  player.tab.store(:local, "progress", first_save.utf8_lossy())
  player.tab.visit("/")
  wait(200ms)
  expect player.tab.is_visible("Pebble no. 2")
  for tool in ["Diamond", "Pencil", "Diamond"] {
    expect player.progress() == "24 of 25 diamonds"
    player.tab.click(tool)
    player.tap([middle(6, 5)])
  }

  player.tab.reload()
  expect player.progress() == "Solved"
  player.tab.click("Owl, solved")
  expect player.tab.is_visible("Owl no. 7")
}

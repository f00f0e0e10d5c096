// What the page does with saved text that it can't read.
import json
import test_tabs { css, open_tab, wait }
import ./player { Player }
import ./rules/bookmarks { Bookmarks }
import ./rules/masks { Mask }
import ./rules/old_save { OldWork }
import ./rules/samples { light, pebble_1 }

with test_tabs

const notice = "Your saved work couldn't be read, so the page has started afresh."
const older = "Your latest work couldn't be read, so an older save was opened."
const unread_puzzle = "Your work on a puzzle couldn't be read, so that one has started afresh."
const cut_short = `{"works":`

test "a save that can't be read is told of, and kept, until a reload finds a readable one" {
  player = Player()
  player.tab.store(:unsent, "progress", cut_short, is_heard: false)
  player.tab.reload()
  expect player.tab.is_visible(notice) and player.tab.is_visible("Start the first mask")
  player.tab.click("Pebble")
  wait(1m)
  player.tap([light(3, 4)])
  expect player.tab.is_visible(notice)
  player.tab.reload()
  expect player.progress() == "1 of 25 diamonds" and not player.tab.is_visible(notice)
  expect player.tab.stored(:unsent, "progress.unread") == cut_short
}

type Save = missing | readable | unreadable

fn text_of(save: Save, number: Int) -> Text? {
  works = Map.of_pairs([(Mask.pebble, OldWork { number })])
  match save {
    :missing => none
    :readable => json.encode(Bookmarks { old_works: works, last_mask: :pebble })
    :unreadable => cut_short
  }
}

// A save in the area :unsent is always newer than one in :local, where only old saves are.
test "the page speaks up just when the newest save that there is can't be read" {
  set_time_limit(120s)
  (in_unsent, in_local) = (Save.all[each(0..3)], Save.all[each(0..3)])
  tab = open_tab("/")
  tab.store(:local, "progress", text_of(in_local, 2), is_heard: false)
  tab.store(:unsent, "progress", text_of(in_unsent, 3), is_heard: false)
  tab.reload()
  newest = if in_unsent == :missing { in_local } else { in_unsent }
  said = if in_local == :readable { older } else { notice }
  expect tab.is_visible(said) == (newest == :unreadable)
  expect tab.count(css(".toast")) == (if newest == :unreadable { 1 } else { 0 })
  tab.click("Pebble")
  number = if in_unsent == :readable { 3 } else if in_local == :readable { 2 } else { 1 }
  expect tab.is_visible(said) == (newest == :unreadable) and tab.is_visible("Pebble no. {number}")
  tab.click("Cat")
  tab.reload()
  expect tab.count(css(".toast")) == 0 and tab.stored(:local, "progress") == text_of(in_local, 2)
}

test "any kind of damage is told of, until that's dismissed" {
  tab = open_tab("/")
  damaged = each("", "null", "[1]", `{"works":{"pebble":{"number":"one"}}}`)
  tab.store(:unsent, "progress", damaged, is_heard: false)
  tab.reload()
  expect tab.is_visible(notice)
  tab.click("Dismiss")
  tab.click("Pebble")
  wait(1s)
  expect not tab.is_visible(notice) and tab.stored(:unsent, "progress.unread") == damaged
}

test "a save that goes bad under an open page loses nothing, so nothing is said" {
  player = Player()
  player.tap([light(3, 4)])
  key = each("progress", "puzzle/pebble/classic/1")
  player.tab.store(:unsent, key, cut_short, is_heard: each(true, false))
  player.tab.click("Cat")
  expect player.saved_board(pebble_1).diamonds() == [light(3, 4)]
  expect player.saved_bookmarks().latest_of(:pebble) == pebble_1
    and player.tab.count(css(".toast")) == 0
  expect player.tab.stored(:unsent, "{key}.unread") == cut_short
}

test "a puzzle whose entry can't be read is told of and set aside, and the others are unharmed" {
  player = Player()
  player.tap([light(3, 4)])
  damaged = each(cut_short, "", "\{}")
  player.tab.store(:unsent, "puzzle/cat/deep/3", damaged, is_heard: false)
  player.tab.reload()
  expect player.tab.is_visible(unread_puzzle) and player.progress() == "1 of 25 diamonds"
  player.tab.click("Owl")
  player.tab.reload()
  expect not player.tab.is_visible(unread_puzzle)
  expect player.tab.stored(:unsent, "puzzle/cat/deep/3.unread") == damaged
}

test "an entry that can't be read is no failed save until a write is refused" {
  set_time_limit(120s)
  player = Player()
  player.tab.store(:unsent, "puzzle/cat/deep/3", cut_short, is_heard: false)
  player.tab.set_storage_full(true)
  player.tab.reload()
  wait(200ms)
  expect player.notices() == [unread_puzzle]
  player.tap([light(3, 4)])
  expect player.notices() == ["Your changes couldn't be saved on this device.", unread_puzzle]
  player.tab.set_storage_full(false)
  player.tab.click("Try again")
  expect player.notices() == [unread_puzzle]
  expect player.tab.stored(:unsent, "puzzle/cat/deep/3.unread") == cut_short
  player.tab.reload()
  expect player.notices().is_empty() and player.progress() == "1 of 25 diamonds"
}

// What the page does with an old save, which is one from before the book.
import json
import test_tabs { css, open_blank_tab, wait }
import ./player { Player }
import ./reader
import ./rules/bookmarks { Bookmarks }
import ./rules/ids { PuzzleId }
import ./rules/masks { Mask }
import ./rules/old_save { OldWork }
import ./rules/puzzle { Puzzle }
import ./rules/samples { dark, light, middle, pebble_1 }

with test_tabs

fn with_an_old_save(mask: Mask, work: OldWork) -> Player {
  tab = open_blank_tab()
  save = Bookmarks { old_works: Map.of_pairs([(mask, work)]), last_mask: mask }
  tab.set_frame_rate(10)
  tab.visit("/")
  tab.store(:unsent, "progress", json.encode(save), is_heard: false)
  tab.reload()
  wait(200ms)
  Player { tab, mask }
}

test "on each mask, an old save's diamonds and marks are in play, and the next move saves them" {
  set_time_limit(120s)
  mask = Mask.all[each(0..Mask.all.size)]
  answer = Puzzle(mask, 4).answer.diamonds()
  player = with_an_old_save(mask, OldWork { number: 4, diamonds: answer[2..], marks: [answer[0]] })
  expect player.title() == "{mask.title} no. 4"
  player.tap([answer[1]])
  expect player.saved_board(PuzzleId { mask, number: 4 })
    == mask.board_with(diamonds: answer[1..], marks: [answer[0]])
}

test "a solved board in an old save opens lifted, and is credited on the shelf and in the book" {
  player = with_an_old_save(:pebble, OldWork { diamonds: Puzzle(:pebble, 1).answer.diamonds() })
  expect player.tab.count(css("#gallery")) == 1 and player.tab.is_visible("Pebble, solved")
  player.tab.click("Book")
  expect player.entries() == ["Classic no. 1 Solved"] and player.tab.count(css(".check")) == 1
}

test "the shelf doesn't show the answer to an old save's puzzle" {
  tab = with_an_old_save(:pebble, OldWork { number: 7 }).tab
  shown = reader.picture_in(tab, ".shelf button:first-child .portrait", :pebble)
  expect shown.is_full() and shown != Puzzle(:pebble, 7).answer
}

test "an old save keeps its check mark on the shelf, but not in the book" {
  diamonds = json.encode(Puzzle(:cat, 4).answer.diamonds()[..3].list())
  work = "\{\"number\":4,\"diamonds\":{diamonds},\"marks\":[],\"is_won\":true}"
  player = Player { tab: open_blank_tab(), mask: :cat }
  player.tab.visit("/")
  save = "\{\"works\":[[\"cat\",{work}]],\"last_mask\":\"cat\"}"
  player.tab.store(each(:unsent, :local), "progress", save, is_heard: false)
  player.tab.reload()
  expect player.title() == "Cat no. 4" and player.progress() == "3 of 49 diamonds"
  for _ in 0..2 {
    expect player.tab.is_visible("Cat, solved")
    player.tab.click("Book")
    expect player.entries() == ["Classic no. 4 3 of 49 diamonds"]
    expect player.tab.count(css(".check")) == 0
    player.tab.click("Close")
    player.tab.click("New puzzle for this mask")
    player.tab.reload()
  }
}

test "an old save opens with its work even if its number is out of range" {
  number = each(0, -3, 5_000_000_000)
  player = with_an_old_save(:pebble, OldWork { number, diamonds: [light(3, 4)] })
  player.tap([dark(4, 0)])
  player.tab.reload()
  expect player.title() == "Pebble no. {number}" and player.progress() == "2 of 25 diamonds"
  player.tab.click("New puzzle for this mask")
  expect player.title() == "Pebble no. 1"
}

test "an old save's work opens in place of an entry that can't be read" {
  player = with_an_old_save(:pebble, OldWork { diamonds: [light(3, 4)] })
  player.tab.store(:unsent, pebble_1.key(), `{"pairings":`, is_heard: false)
  player.tab.reload()
  expect player.notices() == ["Your latest work couldn't be read, so an older save was opened."]
  expect player.progress() == "1 of 25 diamonds"
}

test "an old save that's written under an open page costs none of the book" {
  player = Player()
  player.tap([light(3, 4)])
  player.tab.store(:unsent, "progress", `{"works":[["cat",{"number":2}]],"last_mask":"cat"}`)
  expect player.title() == "Pebble no. 1" and player.progress() == "1 of 25 diamonds"
  player.tab.reload()
  expect player.title() == "Cat no. 2"
  player.tab.click("Pebble")
  expect player.progress() == "1 of 25 diamonds"
}

// This is Pebble no. 2 in a real old save. Its last diamond is penciled out by mistake.
const real_save: [u8] = embed "golden/old_save.json"

test "a game in an old save in the area :local can still be finished" {
  player = Player { tab: open_blank_tab() }
  player.tab.store(:local, "progress", real_save.utf8_lossy())
  player.tab.visit("/")
  wait(200ms)
  expect player.tab.is_visible("Pebble no. 2")
  for tool in ["Diamond", "Pencil", "Diamond"] {
    expect player.progress() == "24 of 25 diamonds"
    player.tab.click(tool)
    player.tap([middle(6, 5)])
  }

  player.tab.reload()
  expect player.progress() == "Solved"
  player.tab.click("Owl, solved")
  expect player.tab.is_visible("Owl no. 7")
}

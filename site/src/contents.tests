import json
import test_tabs { css, wait }
import ./palette
import ./player { Player }
import ./reader
import ./rules/board { Board }
import ./rules/masks { Mask }
import ./rules/plane
import ./rules/puzzle { Puzzle }
import ./rules/samples { dark, light, middle }

with test_tabs

const new_puzzle = "New puzzle for this mask"

fn thumbnail(player: Player, entry: Str) -> Board {
  reader.picture_in(player.tab, "#entry-{entry} svg.thumbnail", player.mask)
}

fn choose(player: Player, entry: Str) {
  player.tab.click(css("#entry-{entry}"))
  wait(200ms)
}

test "the book lists a puzzle that was left, and opens it with nothing to undo" {
  player = Player()
  player.tap([dark(1, 0)])
  player.tab.click(new_puzzle)
  expect player.title() == "Pebble no. 2" and player.progress() == "0 of 25 diamonds"
  player.tab.reload()
  player.tab.click("Book")
  expect player.entries() == ["Classic no. 1 1 of 25 diamonds"]
  expect thumbnail(player, "classic-1") == Mask.pebble.board_with(diamonds: [dark(1, 0)])
  choose(player, "classic-1")
  expect player.title() == "Pebble no. 1" and player.progress() == "1 of 25 diamonds"
  expect player.color_at(plane.middle(dark(1, 0))) == palette.dark_face
    and player.tab.is_disabled("Undo")
}

test "marks and wins are listed and skipped, and a win outlasts Clear" {
  set_time_limit(120s)
  (marked, answer) = (Mask.pebble.board_with(marks: [light(3, 4)]), Puzzle(:pebble, 3).answer)
  player = Player()
  player.tab.set_frame_rate(10)
  player.tab.click(new_puzzle)
  player.tab.click("Pencil")
  player.tap([light(3, 4)])
  player.tab.click("Diamond")
  player.tab.click(new_puzzle)
  player.tap(answer.diamonds())
  player.look_up("Classic", "1")
  player.tab.click(new_puzzle)
  expect player.title() == "Pebble no. 4"
  player.tab.click("Book")
  expect player.entries() == ["Classic no. 2 0 of 25 diamonds", "Classic no. 3 Solved"]
  expect thumbnail(player, "classic-3") == answer
  choose(player, "classic-3")
  expect player.tab.count(css("#gallery")) == 1
  for button in ["Lay flat", "Clear", "Clear the board", "Book"] { player.tab.click(button) }
  expect player.entries() == ["Classic no. 2 0 of 25 diamonds", "Classic no. 3 0 of 25 diamonds"]
  expect thumbnail(player, "classic-3").is_blank() and thumbnail(player, "classic-2") == marked
  expect player.tab.count(css(".check")) == 1
    and player.tab.is_visible(css("#entry-classic-3 .check"))
}

test "choosing a solved puzzle that's lying flat lifts it again" {
  player = Player.near_end(:pebble, 0)
  for button in ["Lay flat", "Book"] { player.tab.click(button) }
  choose(player, "classic-1")
  expect player.tab.count(css("#gallery")) == 1
}

test "only a whole number from 1 to 999999 opens a puzzle, and the numbers go round" {
  set_time_limit(120s)
  refusal = "Enter a number from 1 to 999999."
  player = Player()
  player.tab.click("Book")
  player.tab.click("Gentle")
  expect player.entries().is_empty() and not player.tab.is_visible(refusal)
  for typed in ["0", "1000000", "2.5", "abc", ""] {
    player.tab.type("Number", typed)
    player.tab.click("Open")
    expect player.tab.is_visible(refusal) and player.title() == "Pebble no. 1"
  }

  player.tab.type("Number", "999999")
  player.tab.press("enter")
  expect player.title() == "Gentle Pebble no. 999999" and player.tab.count(css("dialog")) == 0
  player.tab.click(new_puzzle)
  expect player.title() == "Gentle Pebble no. 1"
}

test "a win in any grade earns the shelf's check mark, and the shelf returns to that puzzle" {
  set_time_limit(120s)
  grade = each(Grade.gentle, Grade.deep)
  player = Player()
  player.tab.set_frame_rate(10)
  player.look_up(grade.title, "5")
  player.tap(Puzzle(:pebble, 5, grade).answer.diamonds())
  player.tab.click("Next mask")
  player.tab.reload()
  player.tab.click("Pebble, solved")
  expect player.title() == "{grade.title} Pebble no. 5" and player.progress() == "Solved"
}

test "Another puzzle skips what's listed" {
  set_time_limit(120s)
  player = Player.near_end(:sun, 0)
  player.miss_a_save(PuzzleId { mask: :sun, number: 2 }, marks: [dark(4, 6)])
  player.tab.click("Another puzzle")
  expect player.title() == "Sun no. 3"
}

test "keys in the book don't reach the board, and Escape goes back to the button" {
  player = Player()
  player.tab.press("right")
  player.tab.press_in("Book", "enter")
  for key in ["1", "3", "h", "h"] { player.tab.press(key) }
  player.tab.type("Number", "123")
  player.tab.press("escape")
  expect player.tab.is_focused("Book") and player.tab.is_disabled("Clear")
}

fn with_500_suns() -> Player {
  player = Player.resuming(:sun)
  text = json.encode(Entry(Puzzle(:sun, 1).answer, false, true))
  for at in 0..500 {
    id = PuzzleId { mask: :sun, grade: Grade.all[at % 3], number: at + 1 }
    player.tab.store(:unsent, id.key(), text, is_heard: false)
  }

  player
}

test "on a phone, the keys reach both ends of a book of 500 entries" {
  set_time_limit(120s)
  player = with_500_suns()
  (width, height) = each((360, 700), (800, 390))
  player.tab.resize(width, height)
  player.tab.press_in("Book", "enter")
  wait(1s)
  expect not player.tab.overflows_horizontally(css("html, dialog, #entries"))
  player.tab.press_in("Open", "tab")
  for (key, entry) in [
    ("home", "gentle-1"),
    ("down", "gentle-4"),
    ("end", "deep-498"),
    ("shift+tab", "deep-495"),
  ] {
    player.tab.press(key)
    wait(500ms)
    expect player.tab.is_focused(css("#entry-{entry}"))
    box = player.tab.bounding_box(css("#entry-{entry}"))
    expect box.y >= 0.0 and box.y + box.height <= F64(height)
  }

  player.tab.press("enter")
  expect player.title() == "Deep Sun no. 495"
}

import json
import test_tabs { BrowserTab, css }
import ./player { Player }
import ./rules/board { Board }
import ./rules/ids { PuzzleId }
import ./rules/plane { Point }
import ./rules/progress { Work }
import ./rules/puzzle { Puzzle }

with test_tabs

// Rebuilds a mask's picture from the shapes on the shelf. There's a path for each shade.
fn on_shelf(tab: BrowserTab, mask: Mask) -> Board {
  var board = mask.blank_board()
  for path in 1..=3 {
    target = css(".shelf button:nth-child({Int(mask) + 1}) .portrait path:nth-child({path})")
    for shape in (tab.attribute(target, "d") else panic("a path has shapes")).split('M') {
      if shape.is_empty() { continue }
      center = center_of(shape)
      diamond = board.open_diamonds().first_where(it => plane.middle(it).distance_to(center) < 0.01)
      board.lay(diamond else panic("a shape has no room on the mask"))
    }
  }

  board
}

fn center_of(shape: Str) -> Point {
  numbers = shape.replace("L", " ").replace("Z", "").words().list().filter_map(it => it.to_float())
  Point { x: (numbers[0] + numbers[4]) / 2.0, y: (numbers[1] + numbers[5]) / 2.0 }
}

test "the shelf doesn't show the answer to Pebble no. 7, whichever mask is being played" {
  set_time_limit(120s)
  tab = Player.resuming(:pebble, Work { number: 6 }).tab
  (usual, answer) = (on_shelf(tab, :pebble), Puzzle(:pebble, 7).answer)
  expect usual == answer
  tab.click("New puzzle for this mask")
  other = on_shelf(tab, :pebble)
  expect tab.is_visible("Pebble no. 7") and other.is_full() and other != answer
  tab.click("Cat")
  expect on_shelf(tab, :pebble) == other
  tab.reload()
  expect tab.is_visible("Cat no. 1") and on_shelf(tab, :pebble) == other
  tab.click("Pebble")
  tab.click("New puzzle for this mask")
  expect tab.is_visible("Pebble no. 8") and on_shelf(tab, :pebble) == usual
}

test "the shelf follows another tab to a puzzle of the Cat's whose answer is its portrait" {
  set_time_limit(120s)
  player = Player()
  answer = Puzzle(:cat, 305).answer
  expect on_shelf(player.tab, :cat) == answer
  var progress = player.saved()
  progress.turn_to(PuzzleId { mask: :cat, number: 305 })
  player.tab.store(:unsent, "progress", json.encode(progress))
  other = on_shelf(player.tab, :cat)
  expect other.is_full() and other != answer
}

test "with two tabs on one mask, the shelf shows the answer to neither's puzzle" {
  set_time_limit(120s)
  (here, there) = each((7, 1), (1, 7))
  player = Player.resuming(:pebble, Work { number: here })
  var progress = player.saved()
  progress.turn_to(PuzzleId { mask: :pebble, number: there })
  player.tab.store(:unsent, "progress", json.encode(progress))
  expect player.title() == "Pebble no. {here}"
  expect on_shelf(player.tab, :pebble) != Puzzle(:pebble, 7).answer
}

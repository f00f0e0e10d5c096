import test_tabs { BrowserTab, css }
import ./player { Player }
import ./reader
import ./rules/board { Board }
import ./rules/ids { PuzzleId }
import ./rules/puzzle { Puzzle }

with test_tabs

fn on_shelf(tab: BrowserTab, mask: Mask) -> Board {
  reader.picture_in(tab, ".shelf button:nth-child({Int(mask) + 1}) .portrait", mask)
}

test "the shelf doesn't show the answer to Pebble no. 7, whichever mask is being played" {
  set_time_limit(120s)
  tab = Player.resuming(:pebble, number: 6).tab
  (usual, answer) = (on_shelf(tab, :pebble), Puzzle(:pebble, 7).answer)
  expect usual == answer
  tab.click("New puzzle for this mask")
  other = on_shelf(tab, :pebble)
  expect tab.is_visible("Pebble no. 7") and other.is_full() and other != answer
  tab.click("Cat")
  expect on_shelf(tab, :pebble) == other
  tab.reload()
  expect tab.is_visible("Cat no. 1") and on_shelf(tab, :pebble) == other
  tab.click("Pebble")
  tab.click("New puzzle for this mask")
  expect tab.is_visible("Pebble no. 8") and on_shelf(tab, :pebble) == usual
}

test "the shelf follows another tab to a puzzle of the Cat's whose answer is its portrait" {
  set_time_limit(120s)
  player = Player()
  answer = Puzzle(:cat, 305).answer
  expect on_shelf(player.tab, :cat) == answer
  player.store_bookmark(PuzzleId { mask: :cat, number: 305 })
  other = on_shelf(player.tab, :cat)
  expect other.is_full() and other != answer
}

test "with two tabs on one mask, the shelf shows the answer to neither's puzzle" {
  set_time_limit(120s)
  (here, there) = each((7, 1), (1, 7))
  player = Player.resuming(:pebble, number: here)
  player.store_bookmark(PuzzleId { mask: :pebble, number: there })
  expect player.title() == "Pebble no. {here}"
  expect on_shelf(player.tab, :pebble) != Puzzle(:pebble, 7).answer
}

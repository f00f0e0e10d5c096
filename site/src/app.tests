import test_tabs { css, open_blank_tab, open_tab }
import ./player { Player }

with test_tabs

test "a first visit opens on a finished mask, and later ones go straight to the puzzle" {
  tab = open_tab("/")
  expect tab.count(css("#gallery")) == 1
  tab.press("h")
  tab.press("h")
  tab.click("Start the first mask")
  expect tab.is_disabled("Clear")
  tab.reload()
  expect tab.count(css("#bench")) == 1 and tab.is_visible("Pebble no. 1")
}

test "the primer's cube is 0 at its peak, and 1 and 2 in turn round its edge" {
  expect Player().tab.texts(css(".compass text")).sorted() == ["0", "1", "1", "1", "2", "2", "2"]
}

// depth.stet proves these two sentences, so if they're reworded, see that its claim still agrees.
test "the primer states the convention that's proved" {
  tab = open_tab("/")
  expect tab.has_text(css("aside"), "a step left, up-right or down-right goes 1 deeper")
  expect tab.has_text(css("aside"), "The same step across a diamond's middle comes 2 nearer.")
}

test "hints alone finish a mask" {
  set_time_limit(120s)
  player = Player()
  for _ in 0..80 { player.tab.press("h") }
  expect player.progress() == "Solved"
}

test "a full board that breaks a clue doesn't lift" {
  set_time_limit(120s)
  player = Player()
  player.tap(pictures.portrait(Mask.pebble.blank_board()).diamonds())
  expect player.progress() == "25 of 25 diamonds" and player.tab.count(css("#bench")) == 1
  expect player.status() == "Every triangle is paired, but the clues in red aren't met."
}

test "the puzzle and the relief both fit a phone" {
  tab = Player.near_end(:owl, each(0, 9)).tab
  tab.resize(360, 700)
  expect not tab.overflows_horizontally(css("html"))
}

test "on a phone held sideways, the board, its words and its buttons are in view together" {
  set_time_limit(120s)
  tab = open_blank_tab()
  tab.add_touch_screen()
  tab.visit("/")
  (width, height) = each((800, 390), (667, 320), (980, 430))
  tab.resize(width, height)
  tab.click("Pebble")
  for _ in 0..2 {
    boxes = tab.bounding_boxes(css("canvas, .controls > p, .controls button, .masthead button"))
    for at, box in boxes {
      expect box.x >= 0.0 and box.x + box.width <= F64(width)
      expect box.y >= 0.0 and box.y + box.height <= F64(height)
      expect not boxes[..at].any(other => other.overlaps(box))
    }

    expect tab.bounding_box(css("canvas")).height > 0.8 * F64(height)
    while tab.count(css("#bench")) == 1 { tab.press("h") }
  }
}

test "random use doesn't break the page" {
  set_time_limit(120s)
  Player().tab.run_random_steps(60)
}

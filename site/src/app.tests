import test_tabs { css, open_blank_tab, open_tab }
import ./player { Player }
import ./rules/samples { light, middle }

with test_tabs

test "a first visit opens on a finished mask, and later ones go straight to the puzzle" {
  tab = open_tab("/")
  expect tab.count(css("#gallery")) == 1
  tab.press("h")
  tab.press("h")
  tab.click("Start the first mask")
  expect tab.is_disabled("Clear")
  tab.reload()
  expect tab.count(css("#bench")) == 1 and tab.is_visible("Pebble no. 1")
}

test "the primer's cube is 0 at its peak, and 1 and 2 in turn round its edge" {
  expect Player().tab.texts(css(".compass text")).sorted() == ["0", "1", "1", "1", "2", "2", "2"]
}

// depth.stet proves these two sentences, so if they're reworded, see that its claim still agrees.
test "the primer states the convention that's proved" {
  tab = open_tab("/")
  expect tab.has_text(css("aside"), "a step left, up-right or down-right goes 1 deeper")
  expect tab.has_text(css("aside"), "The same step across a diamond's middle comes 2 nearer.")
}

// The numbers across the middle of the primer's cube, from left to right on the screen.
fn across_the_cube(player: Player) -> List<Text> {
  numbers = player.tab.texts(css(".compass text"))
  boxes = player.tab.bounding_boxes(css(".compass circle"))
  peak = boxes[numbers.find("0") else panic("the cube has a peak")]
  level = List.filled_by(boxes.size, at => at).filter(at => (boxes[at].y - peak.y).abs() < 1.0)
  level.sorted_by(at => boxes[at].x.to_int_clamped()).map(at => numbers[at])
}

test "the primer's words and cube are the same beside a board or a relief, either way up" {
  player = Player.near_end(:pebble, 0)
  upright = player.tab.texts(css("aside"))
  for button in ["Lay flat", "Turn", "Lift", "Lay flat"] {
    player.tab.click(button)
    expect player.tab.texts(css("aside")) == upright and across_the_cube(player) == ["1", "0", "2"]
  }
}

test "hints alone finish a mask" {
  set_time_limit(120s)
  player = Player()
  for _ in 0..80 { player.tab.press("h") }
  expect player.progress() == "Solved"
}

test "a full board that breaks a clue doesn't lift" {
  set_time_limit(120s)
  player = Player()
  player.tap(pictures.portrait(Mask.pebble.blank_board()).diamonds())
  expect player.progress() == "25 of 25 diamonds" and player.tab.count(css("#bench")) == 1
  expect player.status() == "Every triangle is paired, but the clues in red aren't met."
}

test "the puzzle and the relief both fit a phone" {
  tab = Player.near_end(:owl, each(0, 9)).tab
  tab.resize(360, 700)
  expect not tab.overflows_horizontally(css("html"))
}

test "on a phone held sideways, the board, its words and its buttons are in view together" {
  set_time_limit(120s)
  tab = open_blank_tab()
  tab.add_touch_screen()
  tab.visit("/")
  (width, height) = each((800, 390), (667, 320), (980, 430))
  tab.resize(width, height)
  tab.click("Pebble")
  for _ in 0..2 {
    boxes = tab.bounding_boxes(css("canvas, .controls > p, .controls button, .masthead button"))
    for at, box in boxes {
      expect box.x >= 0.0 and box.x + box.width <= F64(width)
      expect box.y >= 0.0 and box.y + box.height <= F64(height)
      expect not boxes[..at].any(other => other.overlaps(box))
    }

    expect tab.bounding_box(css("canvas")).height > 0.8 * F64(height)
    while tab.count(css("#bench")) == 1 { tab.press("h") }
  }
}

test "on a phone held either way, Turn is in view with the board, its words and Hint" {
  set_time_limit(120s)
  tab = open_blank_tab()
  tab.add_touch_screen()
  tab.visit("/")
  (width, height) = each((360, 700), (800, 390))
  tab.resize(width, height)
  tab.click("Pebble")
  Player { tab }.tap([middle(2, 0), light(1, 1)])
  for button in ["Turn", "Hint", "Turn"] {
    tab.tap(button)
    boxes =
      [css("canvas"), css(".controls > p"), "Turn", css(".hint")].map(it => tab.bounding_box(it))
    for at, box in boxes {
      expect box.x >= 0.0 and box.x + box.width <= F64(width)
      expect box.y >= 0.0 and box.y + box.height <= F64(height)
      expect not boxes[..at].any(other => other.overlaps(box))
    }

    expect tab.bounding_box("Turn").y == tab.bounding_box("Show every depth").y
    expect not tab.overflows_horizontally(css("html"))
  }

  expect tab.is_visible("Next hint")
}

test "random use doesn't break the page" {
  set_time_limit(120s)
  Player().tab.run_random_steps(60)
}

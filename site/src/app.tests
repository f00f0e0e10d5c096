import test_tabs { css, open_tab, wait }
import ./player { Player }
import ./reader { ring_type }
import ./rules/plane
import ./rules/puzzle { Puzzle }
import ./rules/samples { corner_at, light }

with test_tabs

test "a first visit opens on a finished mask, and later ones go straight to the puzzle" {
  tab = open_tab("/")
  expect tab.count(css("#gallery")) == 1
  tab.press("h")
  tab.press("h")
  tab.click("Start the first mask")
  expect tab.is_disabled("Clear")
  tab.reload()
  expect tab.count(css("#bench")) == 1 and tab.is_visible("Pebble no. 1")
}

test "the first puzzle plays as README.md tells it" {
  set_time_limit(120s)
  player = Player { tab: open_tab("/") }
  player.tab.set_frame_rate(10)
  player.tab.click("Start the first mask")
  player.look_closely()
  expect player.title() == "Pebble no. 1" and player.progress() == "0 of 25 diamonds"
  ring = corner_at(3, 1)
  expect player.number_at(plane.position(ring), ring_type) == 0
  expect player.depth_at(corner_at(2, 0)) == 2 and player.ring_at(ring) == "plain"
  player.tap([light(2, 0)])
  wait(200ms)
  expect player.ring_at(ring) == "faded"
  player.tab.click("Hint")
  expect player.status() == "The blue triangle has only one neighbor left to pair with."
  player.tab.click("Do it")
  expect player.progress() == "2 of 25 diamonds"
  player.tap(Puzzle(:pebble, 1).answer.diamonds()[2..])
  expect player.progress() == "Solved" and player.tab.count(css("#gallery")) == 1
}

test "the primer's cube is 0 at its peak, and 1 and 2 in turn round its edge" {
  expect Player().tab.texts(css(".compass text")).sorted() == ["0", "1", "1", "1", "2", "2", "2"]
}

// depth.stet proves these two sentences, so if they're reworded, see that its claim still agrees.
test "the primer states the convention that's proved" {
  tab = open_tab("/")
  expect tab.has_text(css("aside"), "a step left, up-right or down-right goes 1 deeper")
  expect tab.has_text(css("aside"), "The same step across a diamond's middle comes 2 nearer.")
}

// The numbers across the middle of the primer's cube, from left to right on the screen.
fn across_the_cube(player: Player) -> List<Text> {
  numbers = player.tab.texts(css(".compass text"))
  boxes = player.tab.bounding_boxes(css(".compass circle"))
  peak = boxes[numbers.find("0") else panic("the cube has a peak")]
  level = List.filled_by(boxes.size, at => at).filter(at => (boxes[at].y - peak.y).abs() < 1.0)
  level.sorted_by(at => boxes[at].x.to_int_clamped()).map(at => numbers[at])
}

test "the primer's words and cube are the same beside a board or a relief, either way up" {
  player = Player.near_end(:pebble, 0)
  upright = player.tab.texts(css("aside"))
  for button in ["Lay flat", "Turn", "Lift", "Lay flat"] {
    player.tab.click(button)
    expect player.tab.texts(css("aside")) == upright and across_the_cube(player) == ["1", "0", "2"]
  }
}

test "hints alone finish a mask" {
  set_time_limit(120s)
  player = Player()
  for _ in 0..80 { player.tab.press("h") }
  expect player.progress() == "Solved"
}

test "a full board that breaks a clue doesn't lift" {
  set_time_limit(120s)
  player = Player()
  player.tap(pictures.portrait(Mask.pebble.blank_board()).diamonds())
  expect player.progress() == "25 of 25 diamonds" and player.tab.count(css("#bench")) == 1
  expect player.status() == "Every triangle is paired, but the clues in red aren't met."
}

test "random use doesn't break the page" {
  set_time_limit(120s)
  Player().tab.run_random_steps(60)
}

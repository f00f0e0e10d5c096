// The page on phones, and in other small windows.
import test_tabs { BrowserTab, css, open_blank_tab, open_tab, wait }
import ./player { Player }
import ./reader { smallest_canvas, smallest_type }
import ./rules/gauge { Gauge }
import ./rules/grades { Grade }
import ./rules/ids { PuzzleId }
import ./rules/masks { Mask }
import ./rules/plane { Point, position }
import ./rules/puzzle { Puzzle }
import ./rules/samples { light, middle }

with test_tabs

fn on_a_phone(mask: Mask, grade: Grade, number: Int) -> Player {
  tab = open_blank_tab()
  tab.add_touch_screen()
  tab.visit("/?mask={mask.name}&grade={grade.name}&no={number}")
  Player { tab, mask }
}

// Type snaps to the screen's pixels, and at this size that's enough to move a stroke off a probe.
// So the number is looked for within a pixel of its place.
fn shows(player: Player, point: Point, wanted: Int) -> Bool {
  center = player.pixel(point)
  shifts = [0.0, -0.4, 0.4]
  shifts.any(y => shifts.any(x => {
    reader.number_at(player.tab, center + Point { x, y }, smallest_type) == wanted
  }))
}

test "on a small phone, each of the Sun's counts, rings and rim numbers can be read" {
  set_time_limit(5m)
  (grade, number) = each((Grade.classic, 1), (Grade.deep, 3))
  (width, height) = each((320, 568), (375, 553), (568, 320))
  clues = Puzzle(:sun, number, grade).clues
  upright = on_a_phone(:sun, grade, number)
  upright.tab.resize(width, height, pixel_ratio: 2.0)
  wait(200ms)
  for is_turned in [false, true] {
    player = if is_turned { upright.turn() } else { upright }
    gauge = Gauge(clues, if is_turned { :turned } else { :upright })
    for tag in player.tags_for(clues) { expect shows(player, tag.center, tag.wanted) }

    for (corner, depth) in clues.depths.into_list() + clues.rim.into_list() {
      expect shows(player, position(corner), gauge.reading(depth))
    }
  }
}

fn has_room_for_all(tab: BrowserTab, width: Int, height: Int) -> Bool {
  if not keeps_all_in_view(tab, width, height) { return false }
  canvas = tab.bounding_box(css("canvas"))
  canvas.width >= smallest_canvas.x and canvas.height >= smallest_canvas.y
}

// Gives the window this size, and says whether the canvas, its words and every button but the
// shelf's are then in view, with none over another.
fn keeps_all_in_view(tab: BrowserTab, width: Int, height: Int) -> Bool {
  tab.resize(width, height)
  boxes = tab.bounding_boxes(css("canvas, .controls > p, .controls button, .masthead button"))
  boxes.all(box => box.x >= 0.0 and box.x + box.width <= F64(width))
    and boxes.all(box => box.y >= 0.0 and box.y + box.height <= F64(height))
    and boxes.all(box => boxes.count(other => other.overlaps(box)) == 1)
    and not tab.overflows_horizontally(css("html"))
}

// The sizes are the smallest, and those on each side of where the style sheet changes.
test "from a small phone up, the board has room, and is in view with its words and buttons" {
  set_time_limit(5m)

  // This puzzle has the longest heading, and a pocket's hint has the widest button.
  player = on_a_phone(:pebble, :gentle, 999_999)
  tab = player.tab
  player.tap([middle(2, 0), light(1, 1)])
  tab.press("h")
  expect tab.is_visible("Next hint")
  widths = [320, 359, 360, 375, 568, 576, 577, 624, 625, 704, 705, 960, 961]
  heights = [320, 544, 545, 568, 608, 609, 1000]
  sizes = widths.flat_map(width => heights.map(height => (width, height)))
  promised = sizes.filter(((width, height)) => max(width, height) >= 568) + [(375, 553)]
  expect promised.filter(((width, height)) => not has_room_for_all(tab, width, height)) == []
}

test "on a small phone, the Sun's relief is in view with its buttons, which are the widest" {
  set_time_limit(120s)
  player = on_a_phone(:sun, :classic, 1)
  player.miss_a_save(PuzzleId { mask: :sun }, diamonds: Puzzle(:sun, 1).answer.diamonds())
  player.tab.set_reduced_motion(true)
  player.tab.reload()
  expect player.tab.is_visible("Another puzzle")
  for (width, height) in [(320, 568), (375, 553), (568, 320)] {
    expect keeps_all_in_view(player.tab, width, height)
  }
}

test "on a phone held sideways, the board, its words and its buttons are in view together" {
  set_time_limit(120s)
  (width, height) = each((800, 390), (667, 320), (980, 430))
  tab = on_a_phone(:pebble, :classic, 1).tab

  // The second time, hints have solved the puzzle, and the canvas is the relief's.
  for _ in 0..2 {
    expect keeps_all_in_view(tab, width, height)
    expect tab.bounding_box(css("canvas")).height > 0.8 * F64(height)
    while tab.count(css("#bench")) == 1 { tab.press("h") }
  }
}

test "on a phone held either way, Turn is in view with the board, its words and Hint" {
  set_time_limit(120s)
  (width, height) = each((360, 700), (800, 390))
  player = on_a_phone(:pebble, :classic, 1)
  tab = player.tab
  tab.resize(width, height)
  player.tap([middle(2, 0), light(1, 1)])
  for button in ["Turn", "Hint", "Turn"] {
    tab.tap(button)
    expect keeps_all_in_view(tab, width, height)
    expect tab.bounding_box("Turn").y == tab.bounding_box("Show every depth").y
  }

  expect tab.is_visible("Next hint")
}

test "the puzzle and the relief both fit a phone" {
  tab = Player.near_end(:owl, each(0, 9)).tab
  tab.resize(360, 700)
  expect not tab.overflows_horizontally(css("html"))
}

test "the longest heading and its buttons fit a narrow screen" {
  tab = open_tab("/?mask=pebble&grade=gentle&no=999999")
  tab.resize(each(320, 360, 600), 700)
  expect tab.is_visible("Gentle Pebble no. 999999") and not tab.overflows_horizontally(css("html"))
}

test "on a phone, the notice covers neither the board nor its buttons" {
  tab = open_tab("/")
  tab.resize(360, 700)
  tab.store(:unsent, "progress", `{"works":`, is_heard: false)
  tab.reload()
  wait(1s)
  expect not tab.bounding_box(css(".toast")).overlaps(tab.bounding_box(css("main")))
}

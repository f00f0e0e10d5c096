import test_tabs { css, wait }
import ./palette
import ./player { Player, inside }
import ./reader { past_a_count, ring_type, small_type, tag_reach, tag_type }
import ./rules/plane
import ./rules/puzzle { Puzzle }
import ./rules/samples { corner_at, dark, down, light, middle, up }

with test_tabs

test "a tap lays a diamond in the shade of its direction, and another lifts it" {
  player = Player()
  laid = [light(3, 4), middle(5, 5), dark(4, 0)]
  player.tap(laid)
  expect laid.map(diamond => player.color_at(plane.middle(diamond)))
    == [palette.light_face, palette.middle_face, palette.dark_face]
  expect player.progress() == "3 of 25 diamonds"
  player.tap([light(3, 4)])
  expect player.progress() == "2 of 25 diamonds"
  expect player.color_at(inside(down(3, 4))) == palette.slate
}

test "a drag is one step to undo, and so is Clear" {
  player = Player()
  player.point_at(inside(up(1, 0)))
  player.tab.pointer_down()
  player.point_at(inside(down(3, 0)))
  player.tab.pointer_up()
  for (button, laid) in [("Undo", 0), ("Redo", 3), ("Clear", 0), ("Undo", 3)] {
    player.tab.click(button)
    if button == "Clear" { player.tab.click("Clear the board") }
    expect player.progress() == "{laid} of 25 diamonds"
  }
}

test "a pencil mark forbids its diamond until it's rubbed out" {
  player = Player()
  for laid in [0, 1] {
    player.tab.click("Pencil")
    player.tap([light(3, 4)])
    player.tab.click("Diamond")
    player.tap([light(3, 4)])
    expect player.progress() == "{laid} of 25 diamonds"
    expect player.status().starts_with("Your pencil mark forbids") == (laid == 0)
    expect player.color_at(plane.middle(light(3, 4))) == [palette.chalk, palette.light_face][laid]
  }
}

test "a second finger can't take over a stroke, and a canceled stroke leaves nothing" {
  player = Player()
  (start, end) = (player.pixel(inside(up(1, 0))), player.pixel(inside(down(1, 0))))
  elsewhere = player.pixel(inside(up(3, 4)))
  player.tab.finger_down(css("canvas"), start.x, start.y)
  player.tab.finger_down(css("canvas"), elsewhere.x, elsewhere.y, finger: 2)
  player.tab.finger_up(finger: 2)
  player.tab.finger_move(css("canvas"), end.x, end.y)
  expect player.progress() == "1 of 25 diamonds"
  player.tab.cancel_touch()
  expect player.progress() == "0 of 25 diamonds" and player.tab.is_disabled("Undo")
}

// Solves the Pebble by a tap, at a place where the Cat has room for a diamond too.
fn solve_by_a_tap() -> Player {
  answer = Puzzle(:pebble, 1).answer.diamonds()
  last = answer[10]
  player = Player.resuming(:pebble, diamonds: answer.filter(diamond => diamond != last))
  player.point_at(plane.middle(last))
  player.tab.pointer_down()
  player.tab.pointer_up()
  player
}

// Lifts the solved Pebble by a key while the pointer is down, and lets go over the relief.
fn lift_in_mid_stroke() -> Player {
  player = Player.near_end(:pebble, 0)
  player.tab.click("Lay flat")
  player.point_at(inside(up(1, 0)))
  player.tab.pointer_down()
  player.tab.press_in("Lift", "enter")
  player.tab.pointer_up()
  player
}

test "the tap that solves a mask leaves no ghost of a diamond on the next" {
  player = solve_by_a_tap()
  player.tab.click("Next mask")
  expect player.tab.count(css("#bench.aiming")) == 0
  Player { ..player, mask: :cat }.point_at(inside(up(4, 4)))
  expect player.tab.count(css("#bench.aiming")) == 1
}

test "a stroke that the relief cuts short doesn't go on when it's laid flat" {
  player = lift_in_mid_stroke()
  player.tab.click("Lay flat")
  before = player.color_at(inside(up(1, 0)))
  player.point_at(inside(up(3, 4)))
  expect player.color_at(inside(up(1, 0))) == before
}

type Arrival = after_a_win | after_a_lift | by_keys | by_resizing

test "however a board is come to, it looks as it would on a fresh page with the pointer there" {
  set_time_limit(120s)
  arrival = Arrival.all[each(0..Arrival.all.size)]
  tab = match arrival {
    :after_a_win => solve_by_a_tap().tab
    :after_a_lift => lift_in_mid_stroke().tab
    :by_keys | :by_resizing => Player().tab
  }

  // The pointer ends on this pixel of the canvas, unless it's left on a button.
  (x, y) = (400.0, 420.0)
  if arrival != :after_a_win { tab.point_at(css("canvas"), x, y) }
  match arrival {
    :after_a_win => tab.click("Next mask")
    :after_a_lift => tab.press_in("Lay flat", "enter")
    :by_keys => tab.press_in("Cat", "enter")
    :by_resizing => tab.resize(1280, 650)
  }

  if arrival == :after_a_lift { tab.point_at(css("canvas"), x, y) }
  wait(200ms)
  player = Player { tab, mask: if arrival is :after_a_win | :by_keys { :cat } else { :pebble } }
  found = player.sight()
  tab.reload()
  wait(200ms)
  if arrival == :after_a_lift { tab.click("Lay flat") }
  if arrival != :after_a_win { tab.point_at(css("canvas"), x, y) }
  expect found == player.sight()
}

test "a count explains itself, and turns red when it's exceeded" {
  player = Player()
  beside_figure = plane.middle(middle(1, 1)) - Point { x: tag_reach + past_a_count }
  expect player.color_at(beside_figure) == palette.light_face
  player.tap([light(1, 1), light(2, 1)])
  expect player.color_at(beside_figure) == palette.red
  player.point_at(beside_figure)
  expect player.status() == "This row needs 1 light diamond, and has 2."
}

test "a right click pencils, whichever tool is in hand" {
  player = Player()
  player.tab.right_click(css("canvas"))
  expect player.progress() == "0 of 25 diamonds" and player.tab.is_enabled("Clear")
  player.tab.right_click(css("canvas"))
  expect player.tab.is_disabled("Clear")
}

// A test's tab has only two buttons, so this asks the function. These are the wheel, Back and
// Forward.
test "only the two main buttons of a mouse draw" (in_hand: Tool, ctrl: Bool) {
  expect tool_for(PointerEvent { button: 0, ctrl }, in_hand) == if ctrl { :pencil } else { in_hand }
  expect tool_for(PointerEvent { button: 2, ctrl }, in_hand) == Tool.pencil
  expect tool_for(PointerEvent { button: each(1, 3, 4), ctrl }, in_hand) is none
}

test "a depth's ring turns red when it's wrong, and fades when it's right" {
  player = Player()
  ring = corner_at(3, 1)
  expect player.ring_at(ring) == "plain"

  // The clue is 0, one step down-right from a 2 on the rim. An edge makes that 3, and a face 0.
  player.tap([middle(3, 0)])
  expect player.ring_at(ring) == "red"
  player.tap([middle(3, 0), light(2, 0)])
  expect player.ring_at(ring) == "faded"
}

test "the canvas shows each clue's own number, whatever has been laid" {
  set_time_limit(120s)
  player = Player()
  player.tap([light(3, 3)])
  player.look_closely()
  for (rim, wanted) in [(middle(1, 1), 1), (light(1, 3), 2), (light(2, 4), 0)] {
    expect player.number_at(plane.middle(rim) - Point { x: tag_reach }, tag_type) == wanted
  }

  expect player.number_at(plane.position(corner_at(3, 1)), ring_type) == 0
  for (column, depth) in [(2, 2), (3, 1), (4, 0)] {
    expect player.number_at(plane.position(corner_at(column, 0)), small_type) == depth
  }
}

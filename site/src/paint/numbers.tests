import test_tabs
import ../palette
import ../player { Player, inside }
import ../reader { ring_type, small_type, tag_type }
import ../rules/depth
import ../rules/grades { Grade }
import ../rules/logic
import ../rules/masks { Mask }
import ../rules/pictures
import ../rules/puzzle { Puzzle }
import ../rules/samples { corner_at, dark, down, light }
import ../rules/tallies { Run }

with test_tabs

// Half of some other picture is laid, so that what's measured differs from what's asked for.
test "every count, ringed depth and rim depth of each mask is drawn as its own number" {
  set_time_limit(5m)
  mask = Mask.all[each(0..Mask.all.size)]
  clues = Puzzle(mask, 4).clues
  wrong = pictures.portrait(mask.blank_board()).diamonds()
  player = Player.resuming(mask, number: 4, diamonds: wrong[..wrong.size / 2])
  player.look_closely()
  hung = player.tags_for(clues)
  expect Map.of(hung, tag => (tag.line, player.number_at(tag.center, tag_type) else -1))
    == clues.light_counts
  for corner, wanted in clues.depths {
    expect player.number_at(position(corner), ring_type) == wanted
  }

  for corner, wanted in clues.rim {
    expect player.number_at(position(corner), small_type) == wanted
  }
}

test "the largest mask's Gentle and Deep clues reach the canvas unchanged" {
  set_time_limit(5m)
  grade = each(Grade.gentle, Grade.deep)
  clues = Puzzle(:sun, 999_999, grade).clues
  player = Player.resuming(:sun)
  player.look_up(grade.title, "999999")
  player.look_closely()
  for tag in player.tags_for(clues) { expect player.number_at(tag.center, tag_type) == tag.wanted }

  for corner, wanted in clues.depths {
    expect player.number_at(position(corner), ring_type) == wanted
  }
}

test "asking for every depth numbers each inner corner as the picture has it" {
  set_time_limit(120s)
  puzzle = Puzzle(:cat, 1)
  player = Player.resuming(:cat, diamonds: puzzle.answer.diamonds()[1..])
  player.look_closely()
  player.tab.click("Show every depth")
  for corner, wanted in depth.of_picture(puzzle.answer) {
    if puzzle.clues.rim.has(corner) or puzzle.clues.depths.has(corner) { continue }
    expect player.number_at(position(corner), small_type) == wanted
  }
}

test "one diamond brings a negative depth, which is drawn with its sign" {
  player = Player.resuming(:pebble, diamonds: [light(3, 0)])
  player.look_closely()
  player.tab.click("Show every depth")
  expect player.number_at(position(corner_at(4, 1)), small_type) == -1
}

// Pencil marks run from the Sun's left or right rim, and stop one step short of the other.
test "a depth is drawn as it was measured, whatever its sign and length" {
  set_time_limit(120s)
  (first_mark, wanted) = each(
    (3, [2, 1, 0, -1, -2, -3, -4, -5, -6, -7, -8, -9]),
    (4, [17, 16, 15, 14, 13, 12, 11, 10, 9, 8, 7, 6]),
  )

  marks = List.filled_by(12, at => dark(first_mark + at, 6))
  player = Player.resuming(:sun, number: 5, marks: marks)
  player.look_closely()
  player.tab.click("Show every depth")
  for at, value in wanted {
    expect player.number_at(position(corner_at(4 + at, 7)), small_type) == value
  }
}

// Plays the first Sun as far as a hint about a run whose ends differ in depth, and shows that hint.
fn at_a_hint_about_a_run() -> (Player, Run) {
  puzzle = Puzzle(:sun, 1)
  depths = depth.of_picture(puzzle.answer)
  var board = Mask.sun.blank_board()
  loop {
    step = logic.next_step(puzzle.clues, board, Grade.classic.foresight(:sun))
      else panic("no hint is about a run")
    if step.reason().source is :run(run) and depths[run.from] != depths[run.to] {
      player = Player.resuming(:sun, diamonds: board.diamonds(), marks: board.marks.keys())
      player.look_closely()
      player.tab.click("Hint")
      return (player, run)
    }

    step.apply(edit board)
  }
}

test "a hint about a run rings the depth at each of its ends" {
  set_time_limit(120s)
  depths = depth.of_picture(Puzzle(:sun, 1).answer)
  (player, run) = at_a_hint_about_a_run()
  for end in [run.from, run.to] {
    expect player.number_at(position(end), ring_type) == depths[end]
  }
}

test "a hint's rings go while a drag makes the depths clash, and its words stay" {
  set_time_limit(120s)
  (player, run) = at_a_hint_about_a_run()
  rings = [run.from, run.to]
  said = player.status()
  player.tab.click("Pencil")
  player.point_at(inside(down(4, 7)))
  player.tab.pointer_down()
  expect rings.all(ring => player.ring_color_at(ring) == palette.blue)
  player.point_at(inside(down(15, 7)))
  expect rings.all(ring => player.ring_color_at(ring) != palette.blue) and player.status() == said
}

// What the page shows when two routes from the rim give a corner different depths.
import test_tabs
import ./player { Player, inside }
import ./rules/masks { Mask }
import ./rules/puzzle { Puzzle }
import ./rules/samples { corner_at, dark, down, light, middle, up }

with test_tabs

const clash = "Depths can't be measured while a pocket can't pair off. Hint will show it."
const ring = corner_at(3, 1)

fn measuring() -> Player {
  player = Player()
  player.look_closely()
  player.tab.click("Show every depth")
  player
}

// The five corners under the Pebble's first row, with a dot where there's no number.
fn line_of(player: Player) -> Text {
  corners = List.filled_by(5, at => corner_at(1 + at, 1))
  corners
    .map(corner => {
      if corner == ring { return player.ring_at(corner) }
      player.depth_at(corner).map(depth => "{depth}") else "."
    })
    .join(" ")
}

fn gives_usual_advice(player: Player) -> Bool { player.status().starts_with("Tap between") }

test "a clash takes away every inner depth, until it's undone" {
  set_time_limit(120s)
  player = measuring()
  player.tap([dark(1, 0), light(2, 0)])
  expect line_of(player) == "2 . plain . 1" and player.status() == clash
  clues = Puzzle(:pebble, 1).clues
  for corner in Mask.pebble.blank_board().corners() {
    if not clues.depths.has(corner) { expect player.depth_at(corner) == clues.rim.get(corner) }
  }

  player.tap([dark(1, 0)])
  expect line_of(player) == "2 1 faded . 1" and gives_usual_advice(player)
}

test "a clash leaves a ring plain, whether or not every depth is asked for" {
  set_time_limit(120s)
  player = measuring()
  player.tap([dark(1, 0), dark(2, 0)])
  expect player.ring_at(ring) == "plain"
  player.tab.click("Show every depth")
  expect player.ring_at(ring) == "plain" and player.status() == clash
  player.tab.click("Hint")
  expect player.status() == "This downward triangle has no upward one left to pair with."
  player.tap([dark(1, 0)])
  expect player.ring_at(ring) == "red"
}

test "pencil marks alone can make depths clash" {
  set_time_limit(120s)
  player = measuring()
  player.tab.click("Pencil")
  player.tap([light(1, 0)])
  expect line_of(player) == "2 4 plain . 1" and gives_usual_advice(player)
  player.tap([middle(2, 0)])
  expect line_of(player) == "2 . plain . 1" and player.status() == clash
}

test "a pocket without a clash hides nothing" {
  set_time_limit(120s)
  player = measuring()
  player.tap([dark(1, 0), dark(3, 0)])
  expect line_of(player) == "2 4 faded 2 1" and gives_usual_advice(player)
  player.tab.click("Hint")
  expect player.status().starts_with("This pocket can't pair off.")
}

test "a depth that's nearer than 0 is no clash" {
  set_time_limit(120s)
  player = measuring()
  player.tap([light(3, 0)])
  expect line_of(player) == "2 . faded -1 1"
}

test "a tag, a refusal and a hint are each said in place of a clash" {
  player = Player()
  for key in ["right", "p", "1", "right", "2", "p"] { player.tab.press(key) }
  expect player.status() == clash
  (key, said) = each(
    ("t", "This row needs 1 light diamond, and has 0."),
    ("1", "Your pencil mark forbids that diamond. Tap it with the pencil to rub it out."),
    ("h", "This downward triangle has no upward one left to pair with."),
  )

  player.tab.press(key)
  expect player.status() == said
}

test "a drag that makes a clash says so before it ends" {
  player = Player()
  player.tap([light(2, 0)])
  player.point_at(inside(up(1, 0)))
  player.tab.pointer_down()
  expect player.ring_at(ring) == "faded" and gives_usual_advice(player)
  player.point_at(inside(down(1, 1)))
  expect player.ring_at(ring) == "plain" and player.status() == clash
}

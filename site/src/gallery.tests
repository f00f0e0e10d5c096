import test_tabs { css, wait }
import ./palette
import ./player { Player }
import ./reader { number_at, picture_in, ring_type }
import ./rules/grid { Shade }
import ./rules/masks { Mask }
import ./rules/puzzle { Puzzle }
import ./rules/samples { corner_at }

with test_tabs

const pebble = Puzzle(:pebble, 1)

fn lifted(mask: Mask = :pebble) -> Player {
  player = Player.near_end(mask, 0)
  player.tab.set_reduced_motion(true)
  player.tab.reload()
  wait(200ms)
  player
}

fn canvas_size(player: Player) -> Point {
  box = player.tab.bounding_box(css("canvas"))
  Point { x: box.width, y: box.height }
}

// Where a point of the flat picture is drawn while the relief is face on.
fn face_on(point: Point, size: Point, picture: Board = pebble.answer) -> Point {
  flat = Layout(picture, size)
  shown = Sculpture(Relief(picture, flat.mask_center), colors.material_of(:pebble))
  shown.layout(flat, Pose { lift: 1.0 }).pixel(point - flat.mask_center)
}

fn ring_at(player: Player, corner: Corner, picture: Board) -> Int? {
  size = canvas_size(player)
  center = face_on(plane.position(corner), size, picture)
  beside = face_on(plane.position(corner) + Point { x: ring_type }, size, picture)
  number_at(player.tab, center, center.distance_to(beside))
}

// The brightness at the middle of each face of one shade.
fn brightness(player: Player, shade: Shade) -> List<Int> {
  size = canvas_size(player)
  pebble.answer.diamonds().filter(diamond => diamond.shade == shade).map(diamond => {
    pixel = face_on(plane.middle(diamond), size)
    player.tab.color_at(css("canvas"), pixel.x, pixel.y).g
  })
}

fn outshines(player: Player, brighter: Shade, darker: Shade) -> Bool {
  others = brightness(player, darker)
  brightness(player, brighter).all(level => others.all(other => level > other))
}

fn drag(player: Player, from: Point, to: Point) {
  player.tab.point_at(css("canvas"), from.x, from.y)
  player.tab.pointer_down()
  player.tab.point_at(css("canvas"), to.x, to.y)
  player.tab.pointer_up()
  wait(2s)
}

test "the last diamond lifts the picture, which can be laid flat and lifted again" {
  player = Player.near_end(:pebble, 1)
  player.tap(pebble.answer.diamonds()[..1])
  expect player.progress() == "Solved" and player.tab.is_visible("Pebble, solved")
  expect player.tab.count(css("#gallery")) == 1
  player.tab.click("Lay flat")
  expect player.status() == "Solved. Every triangle is paired, and every clue is met."
  player.tab.click("Lift")
  player.tab.click("Next mask")
  expect player.tab.is_visible("Cat no. 1")
}

// Faces nearer the lamp are brighter, so this compares the averages.
test "at first the lamp gives each face about its flat shade" {
  player = lifted()
  for (shade, flat) in [
    (Shade.light, palette.light_face),
    (Shade.middle, palette.middle_face),
    (Shade.dark, palette.dark_face),
  ] {
    levels = brightness(player, shade)
    expect (levels.sum() / levels.size - palette.green_of(flat)).abs() <= 6
  }
}

test "dragging the lamp underneath swaps the bright faces and the dim ones" {
  player = lifted()
  expect outshines(player, :light, :middle)
  size = canvas_size(player)
  drag(player, Point { x: size.x / 2.0, y: 26.0 }, Point { x: size.x / 2.0, y: size.y - 26.0 })
  expect player.tab.value("Lamp") == "180" and outshines(player, :middle, :light)
  expect player.tab.has_text(css(".caption"), "turns inside out")
}

test "dragging the mask rocks it, and leaves the lamp alone" {
  player = lifted()
  before = brightness(player, :light)
  center = canvas_size(player) / 2.0
  drag(player, center, center + Point { x: 120.0 })
  expect brightness(player, :light) != before and player.tab.value("Lamp") == "300"
  drag(player, center, center - Point { x: 120.0 })
  expect brightness(player, :light) == before
}

test "the lamp goes round by itself until it's paused" {
  player = Player.near_end(:pebble, 0)
  wait(8s)
  expect player.tab.has_text(css(".caption"), "Lit from below")
  player.tab.click("Pause")
  stopped_at = player.tab.value("Lamp")
  wait(1s)
  expect player.tab.value("Lamp") == stopped_at
}

test "a tilted relief differs from the rigid solid only while the lamp is below" {
  (lamp, differs) = each(("0", false), ("180", true))
  player = lifted()
  for _ in 0..5 { player.tab.press_in(css("canvas"), "right") }
  player.tab.type("Lamp", lamp)
  wait(2s)
  as_it_looks = brightness(player, :light)
  player.tab.click("Hold the solid rigid")
  wait(2s)
  expect (brightness(player, :light) != as_it_looks) == differs
}

test "each depth clue reads the same whether the relief bulges or is hollow" {
  set_time_limit(120s)
  mask = each(Mask.pebble, Mask.sun)
  puzzle = Puzzle(mask, 1)
  player = lifted(mask: mask)
  player.tab.click("Show the depth clues")
  player.tab.type("Lamp", each("0", "180"))
  wait(2s)
  player.look_closely()
  for corner, wanted in puzzle.clues.depths {
    expect ring_at(player, corner, puzzle.answer) == wanted
  }
}

test "a board that's solved while turned rises upright, and lies flat turned again" {
  set_time_limit(120s)
  upright = brightness(lifted(), :light)
  player = Player.resuming(:pebble)
  player.tab.set_reduced_motion(true)
  turned = player.turn()
  turned.tap(pebble.answer.diamonds())
  wait(200ms)
  expect player.progress() == "Solved" and brightness(player, :light) == upright
  player.tab.click("Show the depth clues")
  player.look_closely()
  expect ring_at(player, corner_at(3, 1), pebble.answer) == 0
  player.tab.press("u")
  player.tab.click("Book")
  expect picture_in(player.tab, "#entry-classic-1 svg.thumbnail", :pebble) == pebble.answer
  for button in ["Close", "Lay flat"] { player.tab.click(button) }
  lights = pebble.answer.diamonds().filter(diamond => diamond.shade == :light)
  expect lights.all(diamond => turned.color_at(plane.middle(diamond)) == palette.light_face)
  expect player.is_pressed("Turn")
}

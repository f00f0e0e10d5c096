import ./rules/clues { Clues }
import ./rules/masks { Mask }
import ./rules/plane
import ./rules/samples { corner_at, cube, dark, down, light, up }

test "a pocket is told by how many triangles point each way" {
  pocket = Pocket { crowd: Set.of([down(0, 1), down(1, 1)]), partners: Set.of([up(1, 1)]) }
  expect about_pocket(pocket, :upright)
    == "This pocket can't pair off. Its 2 downward triangles can reach only 1 upward one."
  expect about_pocket(pocket, :turned)
    == "This pocket can't pair off. Its 2 upward triangles can reach only 1 downward one."
}

test "a run is told by its depths" {
  run = Run { from: corner_at(3, 1), from_depth: 4, to: corner_at(1, 1), to_depth: 3 }
  tally = Tally { source: :run(run), diamonds: [dark(2, 0), dark(1, 0)], wanted: 1 }
  expect about_run(run, tally)
    == "Plain edges would take the blue line from depth 4 to 6. It ends at 3, so 1 diamond crosses it."
}

// The cube's rim runs from 1 to 2, so its turned depths are 3 minus the upright ones.
test "on a turned board, a run is told from its other end, whether it lays or forbids" {
  gauge = Gauge(Clues(cube()), :turned)
  run = Run { from: corner_at(3, 1), from_depth: 0, to: corner_at(1, 1), to_depth: -1 }
  tally = Tally { source: :run(run), diamonds: [dark(2, 0), dark(1, 0)], wanted: 1 }
  said =
    "Plain edges would take the blue line from depth 4 to 6. It ends at 3, so 1 diamond crosses it."
  expect about_hint(:step(:lay(tally, [dark(1, 0)])), gauge) == "{said} There's only just room."
  expect about_hint(:step(:forbid(tally, [dark(1, 0)])), gauge)
    == "{said} Pencil in each blue cross."
}

test "a dead end is told by what it forces and what it spoils" {
  tally = Tally { source: :line(:column(1)), diamonds: [light(1, 1)], wanted: 1 }
  gauge = Gauge(Clues(cube()), :upright)
  expect about_hint(:step(:rule_out(light(0, 0), [dark(1, 0)], tally)), gauge)
    == "The diamond in blue would force 1 more, and spoil the count of the red slanting column. Pencil it out."
}

test "the cursor's row, place and pointing are those of the screen" {
  (facing, sign) = each((Facing.upright, 1.0), (Facing.turned, -1.0))
  board = Mask.all[each(0..Mask.all.size)].blank_board()
  for triangle in board.outline {
    center = plane.center(triangle.corners())
    offsets = board.outline.map(other => (plane.center(other.corners()) - center) * sign)
    rows_above = board.outline.keys().filter(other => F64(other.row - triangle.row) * sign < 0.0)
    row = 1 + Set.of(rows_above.map(other => other.row)).size
    place = 1 + offsets.count(offset => offset.y.abs() < 0.4 and offset.x < 0.0)
    corners_above = triangle.corners().count(it => (plane.position(it).y - center.y) * sign < 0.0)
    pointing = if corners_above == 1 { "up" } else { "down" }
    expect about_triangle(triangle, board, facing)
      == "Row {row}, triangle {place}, pointing {pointing}, bare."
  }
}

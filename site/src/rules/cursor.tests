import ./masks { Mask }
import ./sketch

test "the arrow keys reach every triangle of every mask" {
  facing = each(Facing.upright, Facing.turned)
  board = Mask.all[each(0..Mask.all.size)].blank_board()
  var reached = Set<Triangle>(), waiting: List<Triangle> = [board.outline.key_at(0)]
  while waiting.pop() is some(triangle) {
    if reached.add(triangle) {
      waiting += Direction.all.map(way => moved(board, facing, triangle, way))
    }
  }

  expect reached == board.outline
}

// The mask as it would be sketched upside down. The width is odd or even so as to put each letter
// in a place that suits it.
fn redrawn_upside_down(mask: Mask) -> Board {
  lines = mask.face.lines().reversed()
  width = 31 + lines.size % 2
  Board(sketch.outline_of(lines.map(line => upside_down(line.pad_end(width))).join("\n")))
}

fn upside_down(line: Str) -> Text {
  var turned = ""
  for letter in reverse line.bytes {
    turned.add(match letter {
      'A' => "V"
      'V' => "A"
      else => " "
    })
  }

  turned
}

test "on a turned mask, the cursor starts and moves as it would if the mask were drawn that way up" {
  mask = Mask.all[each(0..Mask.all.size)]
  (board, redrawn) = (mask.blank_board(), redrawn_upside_down(mask))
  (turned, upright) = (reading_order(board, :turned), reading_order(redrawn, :upright))
  for at, triangle in turned {
    expect Facing.turned.on_screen(triangle.pointing) == upright[at].pointing
    for way in Direction.all {
      expect turned.find(moved(board, :turned, triangle, way))
        == upright.find(moved(redrawn, :upright, upright[at], way))
    }
  }
}

test "on a turned board, the tags are still taken rows first, from the screen's top left" {
  lines: List<Line> = [:row(4), :row(1), :column(5), :column(2)]
  clues = Clues { rim: Map(), light_counts: Map.of(lines.reversed(), line => (line, 1)) }
  expect next_line(clues, :turned, none, false) == lines[0]
  for at, line in lines {
    expect next_line(clues, :turned, line, false) == lines.get(at + 1)
    expect next_line(clues, :turned, line, true) == lines.get(at - 1)
  }
}

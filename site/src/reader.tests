// Reads numbers back from the canvas, and pictures from the small drawings, for the page tests.
import test_tabs { BrowserTab, css }
import ./rules/board { Board }
import ./rules/masks { Mask }
import ./rules/plane { Point }

// The sizes here are written out again, so that a slip in paint/sizes shows. These are those of the
// type on a tag, in a ring and on the rim, in the grid's units.
pub const tag_type = 0.31
pub const ring_type = 0.253
pub const small_type = 0.16

// A tag's center hangs this far beyond the end of its line.
pub const tag_reach = 0.58

// This far to the side of its center, a tag shows its own color and not its count's.
pub const past_a_count = 0.18

// These steps go from a corner to the line of its ring, and to two bare parts of the disc that's
// under its small number.
pub const onto_a_ring = Point { x: 0.203 }
pub const above_a_depth = Point { y: -0.1 }
pub const beside_a_depth = Point { x: -0.09, y: -0.04 }

// This step goes from the middle of a downward triangle to the top of the cursor that's in it.
pub const onto_the_cursor = Point { y: -0.179 }

// tags.tests tries canvases from this size up, and phones.tests that the page gives none smaller.
pub const smallest_canvas = Point { x: 280.0, y: 255.0 }

// No type is smaller than this many pixels.
pub const smallest_type = 9.0

// A digit is probed at fifteen places, given here as shares of the type's size.
const columns = [-0.19, 0.0, 0.17]
const rows = [-0.31, -0.18, 0.0, 0.14, 0.31]

// Each digit has ink at a # and none at a dot. A ? is on the edge of a stroke, so it can be either.
const digits = """
  ?#?  ?#.  ?#?  ?#?  .??  ##?  ?#?  ###  ?#?  ?#?
  #.#  .#.  ..#  ..#  .??  #..  #..  .??  #.#  #.#
  #.#  .#.  .??  .#?  ?.?  ???  #??  .#?  ?#?  ??#
  #.#  .#.  ??.  ..#  ###  ..#  #.#  .#.  #.#  ..#
  ?#?  ?#?  ###  ?#?  ..?  ?#?  ?#?  ??.  ?#?  ?#?
  """

// These are shares of the type's size too. A minus sign lies a little below the middle.
const digit_width = 0.696
const minus_width = 0.415
const minus_row = 0.07

// The whole number that's centered on this pixel, if it has one or two digits and perhaps a sign.
pub fn number_at(tab: BrowserTab, center: Point, type_size: F64) -> Int? {
  paper = level_at(tab, center + Point { y: -0.55 * type_size })
  patch = Patch { tab, center, type_size, paper }
  for (is_negative, digit_count) in [(false, 1), (true, 1), (false, 2), (true, 2)] {
    if patch.read_as(is_negative, digit_count) is some(number) { return number }
  }

  none
}

data Patch { tab: BrowserTab, center: Point, type_size: F64, paper: Int }

fn Patch.read_as(self, is_negative: Bool, digit_count: Int) -> Int? {
  sign_width = if is_negative { minus_width } else { 0.0 }
  left = -(sign_width + digit_width * F64(digit_count)) / 2.0
  var number = 0
  for place in 0..digit_count {
    number = 10 * number + try @digit_at(left + sign_width + digit_width * (F64(place) + 0.5))
  }

  // Where a minus sign would be, there has to be one, or else nothing.
  sign_middle = if is_negative { left + minus_width / 2.0 } else { left - 0.05 }
  if (@contrast_at(sign_middle, minus_row) > 60) != is_negative { return none }
  if is_negative { -number } else { number }
}

// The digit whose middle is that far to the right, if just one fits what's there.
fn Patch.digit_at(self, middle: F64) -> Int? {
  contrasts = rows.map(y => columns.map(x => @contrast_at(middle + x, y)))
  strongest = contrasts.flat_map(row => row).max() else 0
  is_inked = contrasts.map(row => row.map(contrast => contrast > max(strongest / 2, 30)))
  [digit] = List.filled_by(10, it => it).filter(it => fits(it, is_inked)) else return none
  digit
}

fn Patch.contrast_at(self, x: F64, y: F64) -> Int {
  (level_at(@tab, @center + Point { x, y } * @type_size) - @paper).abs()
}

fn level_at(tab: BrowserTab, pixel: Point) -> Int {
  tab.color_at(css("canvas"), pixel.x, pixel.y).g
}

fn fits(digit: Int, is_inked: [List<Bool>]) -> Bool {
  for row, line in digits.lines() {
    for column, wanted in line.bytes[5 * digit..5 * digit + 3] {
      if wanted != '?' and is_inked[row][column] != (wanted == '#') { return false }
    }
  }

  true
}

// Rebuilds a board from the shapes in a drawing. There's a path for each shade, and may be one for
// the pencil marks.
pub fn picture_in(tab: BrowserTab, svg: Str, mask: Mask) -> Board {
  var board = mask.blank_board()
  for path in 1..=tab.count(css("{svg} path")) {
    target = css("{svg} path:nth-child({path})")
    kind = tab.attribute(target, "class")
    if kind == "bare" { continue }
    for shape in (tab.attribute(target, "d") else panic("a path has shapes")).split('M') {
      if shape.is_empty() { continue }
      center = center_of(shape)
      found = board.open_diamonds().first_where(it => plane.middle(it).distance_to(center) < 0.01)
      diamond = found else panic("a shape has no room on the mask")
      if kind == "marks" { board.mark(diamond) } else { board.lay(diamond) }
    }
  }

  board
}

// Half way round a shape is the far corner of a diamond, or the far end of a mark.
fn center_of(shape: Str) -> Point {
  numbers = shape.replace("L", " ").replace("Z", "").words().list().filter_map(it => it.to_float())
  far = numbers.size / 2
  Point { x: (numbers[0] + numbers[far]) / 2.0, y: (numbers[1] + numbers[far + 1]) / 2.0 }
}

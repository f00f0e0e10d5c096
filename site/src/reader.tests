// Reads digits back from the canvas, for the page tests.
import test_tabs { BrowserTab, css }
import ./rules/plane { Point }

// These are the sizes of type on a tag, in a ring and on the rim, in the grid's units.
pub const tag_type = 0.31
pub const ring_type = 0.253
pub const small_type = 0.16

// A digit is probed at fifteen places, given here as shares of the type's size.
const columns = [-0.19, 0.0, 0.17]
const rows = [-0.31, -0.18, 0.0, 0.14, 0.31]

// Each digit has ink at a # and none at a dot. A ? is on the edge of a stroke, so it can be either.
const digits = """
  ?#?  ?#.  ?#?  ?#?  .??  ##?  ?#?  ###  ?#?  ?#?
  #.#  .#.  ..#  ..#  .??  #..  #..  .??  #.#  #.#
  #.#  .#.  .??  .#?  ?.?  ???  #??  .#?  ?#?  ??#
  #.#  .#.  ??.  ..#  ###  ..#  #.#  .#.  #.#  ..#
  ?#?  ?#?  ###  ?#?  ..?  ?#?  ?#?  ??.  ?#?  ?#?
  """

// The digit that's centered on this pixel, if just one fits what's there.
pub fn digit_at(tab: BrowserTab, center: Point, type_size: F64) -> Int? {
  paper = level_at(tab, center + Point { x: -0.42 * type_size })
  contrasts = rows.map(
    y => columns.map(x => (level_at(tab, center + Point { x, y } * type_size) - paper).abs())
  )
  strongest = contrasts.flat_map(row => row).max() else 0
  is_inked = contrasts.map(row => row.map(contrast => contrast > max(strongest / 2, 30)))
  [digit] = List.filled_by(10, it => it).filter(it => fits(it, is_inked)) else return none
  digit
}

fn level_at(tab: BrowserTab, pixel: Point) -> Int {
  tab.color_at(css("canvas"), pixel.x, pixel.y).g
}

fn fits(digit: Int, is_inked: [List<Bool>]) -> Bool {
  for row, line in digits.lines() {
    for column, wanted in line.bytes[5 * digit..5 * digit + 3] {
      if wanted != '?' and is_inked[row][column] != (wanted == '#') { return false }
    }
  }

  true
}

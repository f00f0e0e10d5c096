// Plays the page as a person would, for the page tests.
import json
import test_tabs { BrowserTab, css, open_blank_tab, open_tab, wait }
import ./palette
import ./reader
import ./rules/board { Board }
import ./rules/book { Entry }
import ./rules/bookmarks { Bookmarks }
import ./rules/clues { Clues }
import ./rules/facing { Facing }
import ./rules/ids { PuzzleId }
import ./rules/puzzle { Puzzle }
import ./paint/layout { Layout }
import ./paint/tags { Tag, hang }
import ./rules/grid { Corner, Diamond, Triangle }
import ./rules/masks { Mask }
import ./rules/plane { Point }

// `facing` is which way up the player takes the board to be.
pub data Player { tab: BrowserTab, mask: Mask = :pebble, facing: Facing = :upright }

// The page's words, and a color from each triangle and from each pairing.
pub data Sight { progress: Text, status: Text, colors: List<Int> }

pub fn Player.new() -> Player {
  tab = open_tab("/")
  tab.click("Pebble")
  wait(100ms)
  Player { tab }
}

fn Player.upright_layout(self) -> Layout {
  box = @tab.bounding_box(css("canvas"))
  Layout(@mask.blank_board(), Point { x: box.width, y: box.height })
}

pub fn Player.pixel(self, point: Point) -> Point { @pixel_in(@upright_layout(), point) }

// This makes the half turn by itself, so as to check the one in Layout.
fn Player.pixel_in(self, upright: Layout, point: Point) -> Point {
  match @facing {
    :upright => upright.pixel(point)
    :turned => upright.canvas_size - upright.pixel(point)
  }
}

pub fn Player.tags_for(self, clues: Clues) -> List<Tag> {
  hang(clues, @mask.blank_board(), @upright_layout())
}

// Presses Turn, and returns a second player, who knows that the board has gone round. `self` isn't
// told, and goes on looking for each thing where it was before.
pub fn Player.turn(self) -> Player {
  @tab.click("Turn")
  Player { ..self, facing: @facing.after_a_turn() }
}

pub fn Player.is_pressed(self, button: Str) -> Bool {
  @tab.attribute(button, "aria-pressed") == "true"
}

pub fn Player.point_at(self, point: Point) {
  pixel = @pixel(point)
  @tab.point_at(css("canvas"), pixel.x, pixel.y)
}

// The pointer moves off afterward, so that it doesn't tint what's under it.
pub fn Player.tap(self, diamonds: [Diamond]) {
  for diamond in diamonds {
    @point_at(plane.middle(diamond))
    @tab.pointer_down()
    @tab.pointer_up()
  }

  @tab.hover(css("h1"))
}

// The color of the canvas at a point, as 0xRRGGBB.
pub fn Player.color_at(self, point: Point) -> Int { @color_of(@pixel(point)) }

fn Player.color_of(self, pixel: Point) -> Int {
  color = @tab.color_at(css("canvas"), pixel.x, pixel.y)
  (color.r << 16) | (color.g << 8) | color.b
}

pub fn Player.sight(self) -> Sight {
  (blank, upright) = (@mask.blank_board(), @upright_layout())
  points = blank.outline.map(inside) + blank.open_diamonds().map(plane.middle)
  colors = points.map(point => @color_of(@pixel_in(upright, point)))
  Sight { progress: @progress(), status: @status(), colors }
}

// The number at a point of the flat board, whose type has that size in the grid's units.
pub fn Player.number_at(self, point: Point, size: F64) -> Int? {
  center = @pixel(point)
  reader.number_at(@tab, center, @pixel(point + Point { x: size }).distance_to(center))
}

// The small number at a corner, if it has the dark disc that one is drawn on.
pub fn Player.depth_at(self, corner: Corner) -> Int? {
  center = plane.position(corner)
  if @color_at(center + reader.above_a_depth) != palette.ink { return none }
  @number_at(center, reader.small_type) else panic("a depth can't be read")
}

pub fn Player.ring_color_at(self, corner: Corner) -> Int {
  @color_at(plane.position(corner) + reader.onto_a_ring)
}

pub fn Player.ring_at(self, corner: Corner) -> Text {
  match @ring_color_at(corner) {
    palette.chalk => "plain"
    palette.faded => "faded"
    palette.red => "red"
    else => panic("there's no ring")
  }
}

// Makes the window large and sharp, so that even the rim's digits can be read.
pub fn Player.look_closely(self) {
  @tab.resize(2000, 1600, pixel_ratio: 3.0)
  wait(200ms)
}

pub fn Player.status(self) -> Text { @tab.texts(css(".controls [role=status]")).join("") }
pub fn Player.title(self) -> Text { @tab.texts(css(".puzzle-name strong")).join("") }
pub fn Player.progress(self) -> Text { @tab.texts(css(".progress")).join("") }

// The words of each notice that's on show, newest first, without its buttons.
pub fn Player.notices(self) -> List<Text> {
  @tab.texts(css(".toast")).map(text => "{text.cut_last('.').0}.")
}

pub fn Player.look_up(self, grade: Str, number: Str) {
  @tab.click("Book")
  @tab.click(grade)
  @tab.type("Number", number)
  @tab.click("Open")
  wait(200ms)
}

// The words of each entry in the book, which has to be open.
pub fn Player.entries(self) -> List<Text> { @tab.texts(css(".entry")) }

pub fn Player.saved_bookmarks(self) -> Bookmarks {
  json.decode<Bookmarks>(@tab.stored(:unsent, "progress") else panic("nothing has been saved"))
}

pub fn Player.saved_board(self, id: PuzzleId) -> Board {
  text = @tab.stored(:unsent, id.key()) else panic("that puzzle has no entry")
  json.decode<Entry>(text).board(id.mask)
}

// Saves work as another tab would, at a moment when this one doesn't hear of it.
pub fn Player.miss_a_save(self, id: PuzzleId, diamonds: [Diamond] = [], marks: [Diamond] = []) {
  board = id.mask.board_with(diamonds: diamonds, marks: marks)
  is_solved =
    board.is_full() and board.shades == puzzle.answer_to(id.mask, id.number, id.grade).shades
  @tab.store(:unsent, id.key(), json.encode(Entry(board, is_solved, is_solved)), is_heard: false)
  @store_bookmark(id, is_heard: false)
}

// Makes this the latest puzzle, as another tab would by opening it.
pub fn Player.store_bookmark(self, id: PuzzleId, is_heard: Bool = true) {
  var bookmarks = if @tab.stored(:unsent, "progress") is none {
    Bookmarks {}
  } else {
    @saved_bookmarks()
  }

  bookmarks.set_latest(id)
  @tab.store(:unsent, "progress", json.encode(bookmarks), is_heard: is_heard)
}

// Opens the page on a Classic puzzle that was left with this work on it.
pub fn Player.resuming(
  mask: Mask,
  number: Int = 1,
  diamonds: [Diamond] = [],
  marks: [Diamond] = [],
) -> Player {
  player = Player { tab: open_blank_tab(), mask }
  player.tab.set_frame_rate(10)
  player.tab.visit("/")
  player.miss_a_save(PuzzleId { mask, number }, diamonds: diamonds, marks: marks)
  player.tab.reload()
  wait(200ms)
  player
}

// Opens a mask's first puzzle with all but `left` of its diamonds in place.
pub fn Player.near_end(mask: Mask, left: Int) -> Player {
  Player.resuming(mask, diamonds: Puzzle(mask, 1).answer.diamonds()[left..])
}

pub fn inside(triangle: Triangle) -> Point { plane.center(triangle.corners()) }

// The canvas on which a puzzle is worked.
import browser
import ./game
import ./keys
import ./words
import ./paint/advice
import ./paint/brush { Brush, size_of }
import ./paint/colors
import ./paint/layout { Layout }
import ./paint/numbers
import ./paint/pointers
import ./paint/tags { Tag }
import ./paint/tiles
import ./rules/grid { Diamond }
import ./rules/plane { Point }
import ./rules/stroke { Tool }

const main_button = 0
const right_button = 2

var size = Point {}

// This is in pixels, since the board can change size under a pointer that stays still.
var hovered_pixel: Point? = none

// Only the pointer that began a stroke can go on with it.
var pointer_id = 0

live layout = Layout(game.puzzle.answer, @size, game.facing)
live hung = tags.hang(game.puzzle.clues, game.puzzle.answer, @layout)
live aimed = aimed_at(@hovered_pixel)

fn aimed_at(pixel: Point?) -> Diamond? {
  point = @layout.point(try pixel)
  if game.stroke is none { stroke.aim(game.board, game.tool, point) } else { none }
}

fn tag_at(pixel: Point?) -> Tag? {
  point = @layout.point(try pixel)
  @hung.first_where(tag => tag.center.distance_to(point) < 0.8 * tag.side)
}

fn hover(pixel: Point?) {
  @hovered_pixel = pixel
  game.study(tag_at(pixel)?.line)
}

fn pixel_of(event: PointerEvent) -> Point { Point { x: event.x, y: event.y } }
fn point_of(event: PointerEvent) -> Point { @layout.point(pixel_of(event)) }

// A canvas that's removed never hears the pointer rise or leave, so a new one starts afresh.
fn set_up(canvas: HTMLCanvasElement) {
  hover(none)
  game.drop_stroke()
  ResizeObserver(_ => @size = size_of(canvas)).observe(canvas)

  // The browser wipes a canvas when its graphics restart.
  canvas.on_contextrestored(_ => paint())
}

// On a Mac, a click with Control is a right click.
fn tool_for(event: PointerEvent, in_hand: Tool) -> Tool? {
  if event.button == right_button { return Tool.pencil }
  if event.button != main_button { return none }
  if event.ctrl { Tool.pencil } else { in_hand }
}

fn press(event: PointerEvent) {
  if game.stroke is not none and event.id != @pointer_id { return }
  used = tool_for(event, game.tool) else return
  keys.hide_cursor()
  @pointer_id = event.id
  hover(pixel_of(event))
  game.begin_stroke(used, point_of(event))
}

fn move(event: PointerEvent) {
  hover(pixel_of(event))
  if event.id == @pointer_id { game.move_stroke(point_of(event)) }
}

fn paint() {
  brush = Brush.begin(document.element("canvas#bench"), @layout) else return
  (board, material) = (game.shown_board, colors.material_of(game.mask))
  tiles.paint(brush, board, material)
  if game.studied is some(line) { pointers.paint_line(brush, board, line, colors.chalk) }
  if @aimed is some(diamond) {
    pointers.paint_aim(brush, board, game.tool, diamond, material)
  }

  if game.hint is some(hint) { advice.paint(brush, hint, board, material) }
  if keys.chosen is some(triangle) { pointers.paint_cursor(brush, triangle) }
  numbers.paint_counts(brush, @hung, board, material)
  numbers.paint_depths(brush, game.puzzle.clues, game.depths, game.gauge, game.shows_all_depths)

  // A hint stays through a drag, which may make the depths clash before it ends.
  if game.hint is some(hint) and game.depths is not none {
    advice.paint_depths(brush, hint, game.gauge)
  }
}

pub view Bench() {
  task repaint {
    restart on @layout,
      @hung,
      @aimed,
      game.studied,
      game.shown_board,
      game.depths,
      game.gauge,
      game.tool,
      game.hint,
      game.shows_all_depths,
      keys.chosen

    await next_draw()
    paint()
  }

  <canvas
    id="bench"
    role="application"
    tabindex="0"
    aria-label="The {game.mask.title} mask. The arrow keys move, and 1, 2 and 3 lay diamonds."
    class.aiming={@aimed is not none}
    on.mount={set_up(element)}
    on.pointerdown={press(event)}
    on.pointermove={move(event)}
    on.pointerup={if event.id == @pointer_id { game.end_stroke() }}
    on.pointercancel={if event.id == @pointer_id { game.drop_stroke() }}
    on.pointerleave={hover(none)}
    on.contextmenu={event.prevent_default()}
  ></canvas>
  <p class="sr-only cursor" aria-live="polite">
    if keys.chosen is some(triangle) { {words.about_triangle(triangle, game.board, game.facing)} }
  </p>
}

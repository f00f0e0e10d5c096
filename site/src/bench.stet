// The canvas on which a puzzle is worked.
import browser
import ./game
import ./paint/brush { Brush, size_of }
import ./paint/colors
import ./paint/layout { Layout }
import ./paint/numbers
import ./paint/tags
import ./paint/tiles
import ./rules/plane { Point }

var size = Point {}

live layout = Layout(game.puzzle.answer, @size)
live hung = tags.hang(game.puzzle.clues, game.puzzle.answer)

fn paint() {
  brush = Brush.begin(document.element("canvas#bench"), @layout) else return
  material = colors.material_of(game.mask)
  tiles.paint(brush, game.board, material)
  numbers.paint_counts(brush, @hung, game.board, material)
  numbers.paint_depths(brush, game.puzzle.clues, game.board, false)
}

pub view Bench() {
  task repaint {
    restart on @layout, game.board

    await next_draw()
    paint()
  }

  <canvas
    id="bench"
    role="img"
    aria-label="The {game.mask.title} mask"
    on.mount={ResizeObserver(_ => @size = size_of(element)).observe(element)}
  ></canvas>
}

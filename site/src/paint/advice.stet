// Paints a hint over the board. Blue is for reasons and moves, and red is for trouble.
import ./brush { Brush }
import ./colors { Color, Material, alarm, chalk, guide, ink }
import ./numbers
import ./pointers
import ./shapes
import ./tiles
import ../rules/board { Board }
import ../rules/gauge { Gauge }
import ../rules/grid { Diamond, Triangle }
import ../rules/hints { Hint }
import ../rules/logic { Step }
import ../rules/plane { position }
import ../rules/tallies { Source }

pub fn paint(brush: Brush, hint: Hint, board: Board, material: Material) {
  match hint {
    :pocket(pocket) => {
      pointers.paint_region(brush, pocket.crowd.union(pocket.partners), alarm)
      paint_tokens(brush, pocket.crowd, alarm)
      paint_tokens(brush, pocket.partners, chalk)
    }
    :wrong_diamond(diamond) | :wrong_mark(diamond) => {
      pointers.paint_region(brush, Set.of([diamond.upward(), diamond.downward()]), alarm)
    }
    :step(step) => paint_step(brush, step, board, material)
  }
}

// A small triangle in each one makes them easy to count.
fn paint_tokens(brush: Brush, triangles: Set<Triangle>, color: Color) {
  brush.fill(triangles.map(triangle => shapes.scaled(shapes.of_triangle(triangle), 0.4)), color)
}

fn paint_step(brush: Brush, step: Step, board: Board, material: Material) {
  match step {
    :lay(tally, diamonds) => {
      for diamond in diamonds { paint_ghost(brush, diamond, material, guide) }
      paint_source(brush, tally.source, board, guide)
    }
    :forbid(tally, diamonds) => {
      paint_source(brush, tally.source, board, guide)
      for diamond in diamonds { tiles.paint_mark(brush, diamond, color: guide) }
    }
    :rule_out(tried, forced, broken) => {
      for diamond in forced { paint_ghost(brush, diamond, material, chalk) }
      paint_ghost(brush, tried, material, guide)
      paint_source(brush, broken.source, board, alarm)
      tiles.paint_mark(brush, tried, color: guide)
    }
  }
}

fn paint_ghost(brush: Brush, diamond: Diamond, material: Material, border: Color) {
  shape = shapes.scaled(shapes.of_diamond(diamond), 0.78)
  brush.fill([shape], material.color(diamond.shade), opacity: 0.6)
  brush.stroke([shape], border, 0.03)
}

fn paint_source(brush: Brush, source: Source, board: Board, color: Color) {
  match source {
    :triangle(triangle) => paint_tokens(brush, Set.of([triangle]), color)
    :line(line) => pointers.paint_line(brush, board, line, color)
    :run(run) => {
      (from, to) = (position(run.from), position(run.to))
      brush.stroke([[from, to]], ink, 0.11)
      brush.stroke([[from, to]], color, 0.06)
    }
  }
}

// Rings the two depths that a hint speaks of. This goes over the board's own numbers.
pub fn paint_depths(brush: Brush, hint: Hint, gauge: Gauge) {
  if hint is :step(step) and step.reason().source is :run(run) {
    numbers.paint_ringed(brush, gauge.reading(run.from_depth), position(run.from), guide)
    numbers.paint_ringed(brush, gauge.reading(run.to_depth), position(run.to), guide)
  }
}

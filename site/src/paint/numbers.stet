// Paints the clues, and shows how each one stands.
import ./brush { Brush }
import ./colors { Color, Material, alarm, chalk, ink, slate }
import ./tags { Tag }
import ../rules/board { Board }
import ../rules/clues { Clues, Standing, depth_standing }
import ../rules/gauge { Gauge }
import ../rules/grid { Corner }
import ../rules/plane { Point, position }

const faded = chalk.toward(ink, 0.38)

pub fn paint_counts(brush: Brush, hung: [Tag], board: Board, material: Material) {
  for tag in hung {
    (paper, border, figure) = match tag.line.standing(board, tag.wanted) {
      :pending => (material.light, material.light, ink)
      :met => (ink, material.light, material.light)
      :settled => (slate, slate, faded)
      :broken => (alarm, alarm, ink)
    }

    brush.stroke([[tag.anchor, tag.center], tag.shape()], border, 0.03)
    brush.fill([tag.shape()], paper)
    brush.number(tag.wanted, tag.center, 0.31, figure)
  }
}

// The rim always has its depths. With `shows_all`, so does every corner that can be measured.
// `measured` is none while the depths clash.
pub fn paint_depths(
  brush: Brush,
  clues: Clues,
  measured: Map<Corner, Int>?,
  gauge: Gauge,
  shows_all: Bool,
) {
  numbered = if shows_all { measured else clues.rim } else { clues.rim }
  for corner, value in numbered {
    paint_measured(brush, gauge.reading(value), position(corner))
  }

  for corner, wanted in clues.depths {
    color = ring_color(depth_standing(measured?.get(corner), wanted))
    paint_ringed(brush, gauge.reading(wanted), position(corner), color)
  }
}

table ring_color(standing: Standing) -> Color {
  :pending         => chalk
  :met or :settled => faded
  :broken          => alarm
}

pub fn paint_measured(brush: Brush, value: Int, center: Point) {
  brush.disc(center, brush.layout.disc_radius(), ink)
  brush.number(value, center, 0.16, faded)
}

pub fn paint_ringed(brush: Brush, value: Int, center: Point, color: Color) {
  radius = brush.layout.ring_radius()
  brush.disc(center, radius, color)
  brush.disc(center, radius * 0.85, ink)
  brush.number(value, center, radius * 1.15, color)
}

// Paints the clues, and shows how each one stands.
import ./brush { Brush }
import ./colors { Color, Material, alarm, chalk, ink, slate }
import ./sizes
import ./tags { Tag }
import ../rules/board { Board }
import ../rules/clues { Clues, Standing, depth_standing }
import ../rules/gauge { Gauge }
import ../rules/grid { Corner }
import ../rules/plane { Point, position }

const faded = chalk.toward(ink, 0.38)

pub fn paint_counts(brush: Brush, hung: [Tag], board: Board, material: Material) {
  for tag in hung {
    (paper, border, figure) = match tag.line.standing(board, tag.wanted) {
      :pending => (material.light, material.light, ink)
      :met => (ink, material.light, material.light)
      :settled => (slate, slate, faded)
      :broken => (alarm, alarm, ink)
    }

    brush.stroke([[tag.anchor, tag.center], tag.shape()], border, sizes.tag_line_width)
    brush.fill([tag.shape()], paper)
    brush.number(tag.wanted, tag.center, sizes.tag_type(brush.layout.scale), figure)
  }
}

// The rim always has its depths. With `shows_all`, so does every corner that can be measured.
// `measured` is none while the depths clash.
pub fn paint_depths(
  brush: Brush,
  clues: Clues,
  measured: Map<Corner, Int>?,
  gauge: Gauge,
  shows_all: Bool,
) {
  numbered = if shows_all { measured else clues.rim } else { clues.rim }
  for corner, value in numbered {
    paint_measured(brush, gauge.reading(value), position(corner))
  }

  for corner, wanted in clues.depths {
    color = ring_color(depth_standing(measured?.get(corner), wanted))
    paint_ringed(brush, gauge.reading(wanted), position(corner), color)
  }
}

table ring_color(standing: Standing) -> Color {
  :pending         => chalk
  :met or :settled => faded
  :broken          => alarm
}

pub fn paint_measured(brush: Brush, value: Int, center: Point) {
  scale = brush.layout.scale
  brush.disc(center, sizes.disc_radius(scale), ink)
  brush.number(value, center, sizes.disc_type(scale), faded)
}

pub fn paint_ringed(brush: Brush, value: Int, center: Point, color: Color) {
  scale = brush.layout.scale
  brush.disc(center, sizes.ring_radius(scale), color)
  brush.disc(center, sizes.ring_inner_radius(scale), ink)
  brush.number(value, center, sizes.ring_type(scale), color)
}

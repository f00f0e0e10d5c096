// Small drawings of diamonds, for the parts of the page that lie outside the canvas.
import ./paint/colors { Material }
import ./paint/shapes
import ./rules/board { Board }
import ./rules/grid { Diamond, Shade }
import ./rules/plane { Point }

pub view Figure(diamonds: [Diamond], material: Material, ...svg) {
  (low, high) = shapes.bounds(diamonds.flat_map(shapes.of_diamond))

  <svg viewBox="{low.x} {low.y} {high.x - low.x} {high.y - low.y}" aria-hidden="true" ...>
    <Faces diamonds={diamonds} material={material}/>
  </svg>
}

// A player's board, with its bare triangles and the pencil marks that are on show.
pub view BoardFigure(board: Board, material: Material, ...svg) {
  (low, high) = shapes.bounds(board.corners().map(plane.position))
  bare = board.outline.filter(triangle => board.is_bare(triangle)).map(shapes.of_triangle)
  marks = board.marks.filter(mark => board.shows_mark(mark)).map(shapes.of_seam)

  <svg viewBox="{low.x} {low.y} {high.x - low.x} {high.y - low.y}" aria-hidden="true" ...>
    <path class="bare" d={path_of(bare)} fill="#3d3a4d"/>
    <Faces diamonds={board.diamonds()} material={material}/>
    <path class="marks" d={path_of(marks)} stroke="#f4ecdd" stroke-width="0.15"/>
  </svg>
}

pub view Faces(diamonds: [Diamond], material: Material) {
  for shade in Shade.all {
    color = material.color(shade)
    <path
      d={path_of(diamonds.filter(diamond => diamond.shade == shade).map(shapes.of_diamond))}
      fill="rgb({color.red} {color.green} {color.blue})"
    />
  }
}

fn path_of(polygons: [List<Point>]) -> Text {
  var path = ""
  for polygon in polygons {
    path.add("M{polygon.map(point => "{point.x} {point.y.to_fixed(3)}").join("L")}Z")
  }

  path
}

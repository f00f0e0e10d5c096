// Small drawings of diamonds, for the parts of the page that lie outside the canvas.
import ./paint/colors { Material }
import ./paint/shapes
import ./rules/grid { Diamond, Shade }

pub view Figure(diamonds: [Diamond], material: Material, ...svg) {
  (low, high) = shapes.bounds(diamonds.flat_map(shapes.of_diamond))

  <svg viewBox="{low.x} {low.y} {high.x - low.x} {high.y - low.y}" aria-hidden="true" ...>
    <Faces diamonds={diamonds} material={material}/>
  </svg>
}

pub view Faces(diamonds: [Diamond], material: Material) {
  for shade in Shade.all {
    color = material.color(shade)
    <path
      d={diamonds.filter(diamond => diamond.shade == shade).map(path_of).join("")}
      fill="rgb({color.red} {color.green} {color.blue})"
    />
  }
}

fn path_of(diamond: Diamond) -> Text {
  points = shapes.of_diamond(diamond).map(point => "{point.x} {point.y.to_fixed(3)}")
  "M{points.join("L")}Z"
}

// The rules, as the player reads them.
import ./figures { Faces, Figure }
import ./keys { KeyList }
import ./paint/colors { Material }
import ./rules/board { Board }
import ./rules/depth
import ./rules/grid { Corner, Diamond, Shade }
import ./rules/plane { position }
import ./rules/sketch

const peak = Corner { column: 1, row: 1 }

pub view Primer(material: Material) {
  <aside aria-label="How to play">
    <h2>"Pair every triangle"</h2>
    <p>"Two neighbors make a diamond, and its direction fixes its shade."</p>
    <ul class="shades">
      for shade in Shade.all {
        <li>
          <Figure
            class="swatch {shade.name}-swatch"
            diamonds={[Diamond { column: 0, row: 0, shade }]}
            material={material}
          />
          {shade.name}
        </li>
      }
    </ul>
    <h2>"Count the light faces"</h2>
    <p>
      "A tag counts the light diamonds in its row or slanting column, on both sides of any hole. "
      "Point at a tag, or press T, to see its line."
    </p>
    <h2>"Match the depths"</h2>
    <p>
      "A ringed number is the depth of a corner. Along a diamond's edge, a step "
      <strong>"left, up-right or down-right goes 1 deeper"</strong>
      ", however the picture looks."
    </p>
    <div class="depths">
      <Compass material={material}/>
      <p>
        "The same step across a diamond's middle comes 2 nearer. "
        "Count from the small numbers on the rim."
      </p>
    </div>
    <details>
      <summary>"Keyboard"</summary>
      <KeyList/>
    </details>
  </aside>
}

// The numbers on this cube come from the code that judges the clues, so the two can't disagree.
view Compass(material: Material) {
  cube = one_cube()
  center = position(peak)

  <svg
    class="compass"
    viewBox="-0.75 -0.25 2.5 2.25"
    role="img"
    aria-label="A cube with its depths"
  >
    <Faces diamonds={cube.diamonds()} material={material}/>
    for degrees in [60, 180, 300] {
      <path
        class="arrow"
        d="M0 -.04H.5V-.14L.8 0L.5 .14V.04H0Z"
        transform="translate({center.x} {center.y}) rotate({degrees})"
      />
    }
    for index, (corner, steps) in depth.of_picture(cube).into_list() key index {
      <g transform="translate({position(corner).x} {position(corner).y}) scale(0.02)">
        <circle r="10"/>
        <text y="4.5">"{steps}"</text>
      </g>
    }
  </svg>
}

fn one_cube() -> Board {
  var cube = Board(sketch.outline_of("AVA\nVAV"))
  for shade in Shade.all { cube.lay(peak.seam_arriving(shade)) }

  cube
}

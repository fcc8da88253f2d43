// One glazed tile.
import ../picture/svg
import ../rules/star { is_gold }
import ../rules/tile { Tile }
import ../rules/vector { center, project }
import ../state/settings
import ./ribbons { Ribbons }

// As a gold tile makes a half turn, `turned` goes from 0 to 1, and the light crosses to its other
// side.
pub view Diamond(id: Int, tile: Tile, turned: F64 = 0.0) {
  live corners = tile.corners.map(corner => project(corner).minus(center(tile)))

  <g
    class="tile {tile.shape.name}"
    class.gold={is_gold(id)}
    data-tile={id}
    transform="translate({svg.pair(center(tile))})"
  >
    if is_gold(id) {
      <polygon class="face" points={svg.points(@corners)}/>
      <polygon
        class="facet"
        points={svg.points(@corners[..3])}
        transform="scale(0.955)"
        opacity={1.0 - turned}
      />
      <polygon
        class="facet"
        points={svg.points(@corners[..3])}
        transform="scale(-0.955)"
        opacity={turned}
      />
    } else {
      (hue, saturation, lightness) = glaze(id, tile)
      <polygon
        class="face"
        points={svg.points(@corners)}
        fill="hsl({hue} {saturation}% {lightness}%)"
      />
    }
    <polygon class="bevel" points={svg.points(@corners)} transform="scale(0.84)"/>
    if settings.shows_ribbons { <Ribbons tile={tile}/> }
  </g>
}

// Each direction has its own shade, so that a hexagon looks like a cube, and each tile differs a
// little, as if it were glazed by hand.
fn glaze(id: Int, tile: Tile) -> (Int, Int, Int) {
  shade = tile.family * 2 % 5
  speckle = id * 7 % 5
  match tile.shape {
    :fat => (226 - shade * 4 + speckle, 58, 25 + shade * 5 + speckle / 2)
    :thin => (188 - shade * 3 + speckle, 48, 33 + shade * 4 + speckle / 2)
  }
}

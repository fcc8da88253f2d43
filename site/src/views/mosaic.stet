// The tiles, the thread, and the place where the star belongs.
import ../picture/svg
import ../rules/lattice { Point }
import ../rules/neighbors { across, sides }
import ../rules/star { gold_count, is_gold, thread }
import ../rules/tile { Tile }
import ../rules/vector { Vector, center, project }

pub view Mosaic(tiles: [Tile]) {
  live threaded = thread(tiles).map(side => side.tile)
  live beads = @threaded.filter(id => not is_gold(id))
  live thread_path = svg.smooth_loop(@threaded.map(id => center(tiles[id])))

  <g class="mosaic">
    for id in gold_count..tiles.size {
      <Diamond id={id} tile={tiles[id]} place={center(tiles[id])}/>
    }
    <path class="thread-shadow" d={@thread_path}/>
    <polygon class="home" points={svg.points(star_outline())}/>
    <path class="thread" d={@thread_path}/>
    for i, id in @beads key i {
      <circle class="bead" cx={center(tiles[id]).x} cy={center(tiles[id]).y} r="0.085"/>
    }
    for id in 0..gold_count {
      <Diamond id={id} tile={tiles[id]} place={center(tiles[id])}/>
    }
  </g>
}

// A line round the patch's border.
pub view Frame(tiles: [Tile]) {
  live border = sides(tiles).filter(side => across(tiles, side) is none)
  live path =
    @border.map(side => "M{svg.points([side.start(tiles), side.end(tiles)].map(project))}").join("")

  <g class="frame"><path class="rim" d={@path}/><path class="gap" d={@path}/></g>
}

// A corner's coordinates count lines of the grid, so the gold tips can only meet in the middle.
fn star_outline() -> List<Vector> {
  [0, 1, 2, 3, 4].flat_map(family => Tile(Point {}, family, :fat).corners[1..3].map(project))
}

pub view Diamond(id: Int, tile: Tile, place: Vector) {
  live corners = tile.corners.map(corner => project(corner).minus(center(tile)))

  <g
    class="tile {tile.shape.name}"
    class.gold={is_gold(id)}
    transform="translate({svg.pair(place)})"
  >
    if is_gold(id) {
      <polygon class="face" points={svg.points(@corners)}/>
      <polygon class="facet" points={svg.points(@corners[..3].map(corner => corner.times(0.955)))}/>
    } else {
      (hue, saturation, lightness) = glaze(id, tile)
      <polygon
        class="face"
        points={svg.points(@corners)}
        fill="hsl({hue} {saturation}% {lightness}%)"
      />
    }
    <polygon class="bevel" points={svg.points(@corners.map(corner => corner.times(0.84)))}/>
  </g>
}

// Each direction has its own shade, so that a hexagon looks like a cube, and each tile differs a
// little, as if it were glazed by hand.
fn glaze(id: Int, tile: Tile) -> (Int, Int, Int) {
  shade = tile.family * 2 % 5
  speckle = id * 7 % 5
  match tile.shape {
    :fat => (226 - shade * 4 + speckle, 58, 25 + shade * 5 + speckle / 2)
    :thin => (188 - shade * 3 + speckle, 48, 33 + shade * 4 + speckle / 2)
  }
}

// The tiles, the thread, and the place where the star belongs.
import ../picture/svg
import ../rules/lattice { Point }
import ../rules/neighbors { across, sides }
import ../rules/star { gold_count, is_gold, thread }
import ../rules/tile { Tile }
import ../rules/vector { Vector, center, project }
import ../state/motion
import ../state/settings
import ./ribbons { Ribbons }

pub view Mosaic() {
  live threaded = thread(motion.tiles).map(side => side.tile)
  live beads = @threaded.filter(id => not is_gold(id)).map(id => motion.places[id])
  live thread_path = svg.smooth_loop(@threaded.map(id => motion.places[id]))

  <g class="mosaic">
    <Layer from={gold_count} to={motion.tiles.size}/>
    <path class="thread-shadow" d={@thread_path}/>
    <polygon class="home" points={svg.points(star_outline())}/>
    <path class="thread" d={@thread_path}/>
    for i, bead in @beads key i { <circle class="bead" cx={bead.x} cy={bead.y} r="0.085"/> }
    <Layer from={0} to={gold_count}/>
  </g>
}

view Layer(from: Int, to: Int) {
  <g>
    for id in from..to {
      <Diamond id={id} tile={motion.tiles[id]} place={motion.places[id]} scale={scale_of(id)}/>
    }
  </g>
}

// In a flip, gold rises over the other tiles, which shrink to slip past each other.
fn scale_of(id: Int) -> F64 {
  trio = motion.flipping else return 1.0
  if not trio.has(id) { return 1.0 }
  1.0 + motion.lift * (if is_gold(id) { 0.12 } else { -0.3 })
}

// A line round the patch's border.
pub view Frame(tiles: [Tile]) {
  live border = sides(tiles).filter(side => across(tiles, side) is none)
  live path =
    @border.map(side => "M{svg.points([side.start(tiles), side.end(tiles)].map(project))}").join("")

  <g class="frame"><path class="rim" d={@path}/><path class="gap" d={@path}/></g>
}

// A corner's coordinates count lines of the grid, so the gold tips can only meet in the middle.
fn star_outline() -> List<Vector> {
  [0, 1, 2, 3, 4].flat_map(family => Tile(Point {}, family, :fat).corners[1..3].map(project))
}

pub view Diamond(id: Int, tile: Tile, place: Vector, scale: F64 = 1.0) {
  live corners = tile.corners.map(corner => project(corner).minus(center(tile)))

  <g
    class="tile {tile.shape.name}"
    class.gold={is_gold(id)}
    data-tile={id}
    transform="translate({svg.pair(place)}) scale({scale})"
  >
    if is_gold(id) {
      <polygon class="face" points={svg.points(@corners)}/>
      <polygon class="facet" points={svg.points(@corners[..3].map(corner => corner.times(0.955)))}/>
    } else {
      (hue, saturation, lightness) = glaze(id, tile)
      <polygon
        class="face"
        points={svg.points(@corners)}
        fill="hsl({hue} {saturation}% {lightness}%)"
      />
    }
    <polygon class="bevel" points={svg.points(@corners.map(corner => corner.times(0.84)))}/>
    if settings.shows_ribbons { <Ribbons tile={tile}/> }
  </g>
}

// Each direction has its own shade, so that a hexagon looks like a cube, and each tile differs a
// little, as if it were glazed by hand.
fn glaze(id: Int, tile: Tile) -> (Int, Int, Int) {
  shade = tile.family * 2 % 5
  speckle = id * 7 % 5
  match tile.shape {
    :fat => (226 - shade * 4 + speckle, 58, 25 + shade * 5 + speckle / 2)
    :thin => (188 - shade * 3 + speckle, 48, 33 + shade * 4 + speckle / 2)
  }
}

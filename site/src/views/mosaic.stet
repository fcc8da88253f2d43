// The tiles, the thread, and the place where the star belongs.
import ../picture/svg
import ../rules/lattice { Point }
import ../rules/neighbors { across, sides }
import ../rules/star { gold_count }
import ../rules/thread { beads_on, thread }
import ../rules/tile { Tile }
import ../rules/vector { Vector, project }
import ../state/aim
import ../state/motion
import ../state/play
import ./diamond { Diamond }
import ./preview { Shade }

pub view Mosaic() {
  live threaded = thread(motion.tiles)
  live beads = beads_on(@threaded).map(id => motion.place(id))
  live thread_path = svg.smooth_loop(@threaded.map(side => motion.place(side.tile)))

  // The lines grow with the patch, so that they're as wide on the screen in every puzzle.
  live width = 0.011 * play.extent

  <g class="mosaic">
    if motion.stage is some(stage) { <polygon class="bed" points={svg.points(stage.outline)}/> }
    <Layer from={gold_count} to={motion.tiles.size}/>
    if aim.preview is some(ripple) { <Shade ripple={ripple}/> }
    <path class="thread-shadow" d={@thread_path} stroke-width={2.2 * @width}/>
    if not play.shows_star { <Home width={@width}/> }
    <path class="thread" d={@thread_path} stroke-width={@width}/>
    for i, bead in @beads key i {
      <circle class="bead" cx={bead.x} cy={bead.y} r={0.04 + 0.9 * @width}/>
    }
    <Layer from={0} to={gold_count}/>
  </g>
}

// The tiles with these ids. Any that are turning go on top.
view Layer(from: Int, to: Int) {
  <g>
    for id in from..to {
      if not motion.is_turning(id) { <Diamond id={id} tile={motion.tiles[id]}/> }
    }
    if motion.stage is some(stage) {
      <g transform="rotate({180.0 * motion.eased} {svg.pair(stage.middle())})">
        for id in [stage.trio.first.tile, stage.trio.second.tile, stage.trio.third.tile] {
          if from <= id < to {
            <Diamond id={id} tile={stage.tiles[id]} turned={motion.eased}/>
          }
        }
      </g>
    }
  </g>
}

// A line round the patch's border.
pub view Frame(tiles: [Tile]) {
  live border = sides(tiles).filter(side => across(tiles, side) is none)
  live path =
    @border.map(side => "M{svg.points([side.start(tiles), side.end(tiles)].map(project))}").join("")

  <g class="frame"><path class="rim" d={@path}/><path class="gap" d={@path}/></g>
}

// The dotted star, drawn to go with a thread of this width.
pub view Home(width: F64) {
  outline = svg.points(star_outline())

  <g transform="scale(0.95)" stroke-dasharray="0 {2.4 * width}">
    <polygon class="home-shadow" points={outline} stroke-width={2.4 * width}/>
    <polygon class="home" points={outline} stroke-width={1.4 * width}/>
  </g>
}

// A corner's coordinates count lines of the grid, so the gold tips can only meet in the middle.
fn star_outline() -> List<Vector> {
  [0, 1, 2, 3, 4].flat_map(family => Tile(Point {}, family, :fat).corners[1..3].map(project))
}

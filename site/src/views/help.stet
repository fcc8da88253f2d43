// How to play, with pictures that the game's own rules draw.
import icons { Icon }
import widgets/dialog
import widgets/shortcuts
import ../picture/svg
import ../rules/knots { is_knotted }
import ../rules/lattice { Point }
import ../rules/neighbors { hexagons }
import ../rules/patch { Patch }
import ../rules/star { gold_count }
import ../rules/tile { Tile }
import ../rules/vector { center, project }
import ../state/commands
import ../state/play
import ./diamond { Diamond }
import ./handles { Sparkle }
import ./mosaic { Home }
import ./ribbons { Grid, Ribbons }

const hexagon = [Tile(Point {}, 0, :fat), Tile(Point {}, 4, :fat), Tile(Point { a: 1 }, 4, :thin)]

pub view Help() {
  <dialog.Dialog class="help" aria-labelledby="help-title" on.close={commands.close_help()}>
    <header>
      <h2 id="help-title">"Gather the gold"</h2>
      <button class="ghost icon" aria-label="Close" on.click={commands.close_help()}>
        <Icon name={icons.x}/>
      </button>
    </header>
    <div class="lessons"><Runs/><Goal/><Origin/><Knots/><Unaided/></div>
    <details>
      <summary>"Keys"</summary>
      <p>
        "On the mosaic, the arrow keys pick a pearl or an arrow. Enter takes it, and Escape lets go."
      </p>
      <shortcuts.Sheet commands={commands.all}/>
    </details>
  </dialog.Dialog>
}

view Runs() {
  <section>
    <svg viewBox="-2.9 -0.8 5.8 3.2" role="img" aria-label="A hexagon before and after a flip">
      <Hexagon tiles={hexagon} x={-1.6}/>
      <path class="becomes" d="M-.3,.8H.3M.1,.6L.3,.8L.1,1"/>
      <Hexagon tiles={flipped_hexagon()} x={1.6}/>
    </svg>
    <h3>"Send a run"</h3>
    <p>
      "A pearl marks three diamonds that form a hexagon, which can flip inside its outline. Press one and pick an arrow, or drag from it."
    </p>
    <p>
      "Flips run on along that ribbon of tiles, and jam at the first diamond that's in no hexagon."
    </p>
  </section>
}

view Goal() {
  <section>
    <svg viewBox="-2 -2.1 4 4" role="img" aria-label="Five gold diamonds in a star">
      for id in 0..gold_count { <Diamond id={id} tile={Tile(Point {}, id, :fat)}/> }
    </svg>
    <h3>"Make the star"</h3>
    <p>
      "A thread joins the gold diamonds. Flip other tiles out of its loop until it has no beads left, and they'll meet in the middle. A star counts either way up."
    </p>
    <p>
      "A run counts once however long it is. Par earns three stars, and can sometimes be beaten."
    </p>
  </section>
}

view Origin() {
  live fat = play.tiles.count(tile => tile.shape == :fat)

  <section>
    <svg viewBox="-2 -2 4 4" role="img" aria-label="Five families of crossing lines">
      <Grid puzzle={play.puzzle}/>
    </svg>
    <h3>"Where it comes from"</h3>
    <p>
      "These five families of lines made your patch of Penrose tiling. Each crossing became a diamond, and each line a ribbon."
    </p>
    <p id="census">
      "It has {@fat} fat diamonds and {play.tiles.size - @fat} thin ones, and always will."
    </p>
  </section>
}

view Knots() {
  <section class="knots">
    <svg
      viewBox="-3.2 -1.6 6.4 3.3"
      role="img"
      aria-label="Three ribbons leave no room for a corner of the dotted star, until their hexagon flips"
    >
      <Tangle tiles={flipped_hexagon()} x={-1.65}/>
      <path class="becomes" d="M-.3,.8H.3M.1,.6L.3,.8L.1,1"/>
      <Tangle tiles={hexagon} x={1.65}/>
    </svg>
    <h3>"Knots and the guide"</h3>
    <p>
      "Three ribbons that all cross each other do so at three tiles, near or far apart. Those tiles are a knot if the ribbons leave no room for some corner of the dotted star, like the one that's ringed here."
    </p>
    <p>
      "Guide counts the knots, and lights each pearl whose hexagon is one. Flipping it removes that knot, though the rest of the run may tie others. If no pearl is lit, another run must open one up."
    </p>
  </section>
}

view Unaided() {
  <section>
    <div class="medal"><Icon name={icons.award}/></div>
    <h3>"Unaided"</h3>
    <p>
      "Showing a hint or the guide marks the game as helped, and only Restart clears that. Best and the stars go by any win."
    </p>
    <p>
      "Unaided is your fewest runs in a win that wasn't helped, and earns a badge. You may restart and replay what you've learned."
    </p>
    <p>
      "Best game restarts, and brings back your shortest win. One that was helped comes back with its mark."
    </p>
  </section>
}

// A hexagon and its ribbons on the dotted star, with a ring round the corner that it's about.
view Tangle(tiles: [Tile], x: F64) {
  trio = hexagons(tiles)[0]
  (hub, corner) = (project(trio.first.start(tiles)), project(Point { a: 1 }))

  <g transform="translate({x},0)">
    for i, tile in tiles key i {
      <Diamond id={gold_count + i} tile={tile}/>
      <g transform="translate({svg.pair(center(tile))})"><Ribbons tile={tile}/></g>
    }
    <Home width={0.045}/>
    <circle class="wanted" cx={corner.x} cy={corner.y} r="0.17"/>
    if is_knotted(tiles, trio) { <Sparkle place={hub} radius={0.26}/> }
    <circle class="hub" cx={hub.x} cy={hub.y} r="0.115"/>
  </g>
}

view Hexagon(tiles: [Tile], x: F64) {
  <g transform="translate({x},0)">
    for i, tile in tiles key i { <Diamond id={gold_count + i} tile={tile}/> }
    hub = project(hexagons(tiles)[0].first.start(tiles))
    <circle class="hub" cx={hub.x} cy={hub.y} r="0.115"/>
  </g>
}

fn flipped_hexagon() -> List<Tile> {
  var patch = Patch(hexagon)
  patch.flip(hexagons(hexagon)[0])
  patch.tiles
}

import ./state/aim
import ./state/play
import ./views/board { Board }

view Page() {
  <main>
    <h1>"Ripples in Rhombus Tiles"</h1>
    <p>"Runs: " <span id="runs">"{play.runs}"</span></p>
    <p id="status" role="status">{aim.preview.map(ripple => ripple.summary()) else ""}</p>
    <div style.width="640px"><Board/></div>
  </main>
}

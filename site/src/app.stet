import ./state/play
import ./views/board { Board }

view Page() {
  <main>
    <h1>"Ripples in Rhombus Tiles"</h1>
    <p>"Runs: " <span id="runs">"{play.runs}"</span></p>
    <div style.width="640px"><Board/></div>
  </main>
}

import ./puzzles { Puzzle }
import ./views/mosaic { Frame, Mosaic }

view Page() {
  <main>
    <h1>"Ripples in Rhombus Tiles"</h1>
    <svg viewBox="-6 -6 12 12" width="640" role="img" aria-label="A mosaic of diamonds">
      <Frame tiles={Puzzle(8).patch().tiles}/>
      <Mosaic tiles={Puzzle(8).patch().tiles}/>
    </svg>
  </main>
}

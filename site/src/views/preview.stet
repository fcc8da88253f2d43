// What the aimed run would do: the hexagons that it flips, where it stops, and where the gold
// lands.
import ../picture/ripple { Ripple }
import ../picture/svg
import ../rules/star { gold_count, is_gold }

pub view Preview(ripple: Ripple) {
  live course =
    ripple.stages.map(stage => stage.middle()) + [ripple.stop[0].toward(ripple.stop[1], 0.5)]

  <g class="preview">
    for i, stage in ripple.stages key i {
      <polygon
        class="stage"
        points={svg.points(stage.outline)}
        style.animation-delay="{i * 130}ms"
      />
    }
    for id in 0..gold_count {
      if ripple.after[id] != ripple.stages[0].tiles[id] {
        <polygon class="landing" points={svg.diamond(ripple.after[id])}/>
      }
    }
    <polyline class="course" points={svg.points(@course)}/>
    <polyline class="stop" points={svg.points(ripple.stop)}/>
  </g>
}

// This is drawn by itself, so that it can go under the thread and the dotted star.
pub view Shade(ripple: Ripple) {
  <path class="shade" d={bystanders(ripple)}/>
}

// A path round every tile that the run leaves alone, apart from the gold.
fn bystanders(ripple: Ripple) -> Text {
  var path = ""
  for id, tile in ripple.after {
    if is_gold(id) { continue }
    if not ripple.stages.any(stage => stage.trio.has(id)) { path.add("M{svg.diamond(tile)}Z") }
  }

  path
}

// What the aimed run would do: the hexagons that it flips, where it stops, and where the gold
// lands.
import ../picture/ripple { Ripple }
import ../picture/svg
import ../rules/star { gold_count, thread }
import ../rules/vector { center }

pub view Preview(ripple: Ripple) {
  <g class="preview">
    for i, stage in ripple.stages key i {
      <polygon
        class="stage"
        points={svg.points(stage.outline)}
        style.animation-delay="{i * 130}ms"
      />
    }
    <path
      class="next-thread"
      d={svg.smooth_loop(thread(ripple.after).map(side => center(ripple.after[side.tile])))}
    />
    for id in 0..gold_count {
      if ripple.after[id] != ripple.stages[0].tiles[id] {
        <polygon class="landing" points={svg.diamond(ripple.after[id])}/>
      }
    }
    <polyline class="stop" points={svg.points(ripple.stop)}/>
  </g>
}

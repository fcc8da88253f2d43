// The pearls that mark the hexagons, and the arrows round the chosen one.
import ../picture/svg
import ../rules/hexagon { Side }
import ../state/aim
import ../state/play

// A newcomer is shown the pearl at the tip of the first puzzle's stray diamond.
const stray_tip = Side { tile: 3, index: 0 }

pub view Pearls() {
  <g class="pearls" class.is-dimmed={aim.chosen is not none}>
    if aim.hovered is some(pearl) {
      <polygon class="hovered" points={svg.points(pearl.outline)}/>
    }
    for pearl in aim.pearls key svg.pair(pearl.place) {
      if play.is_first_run and pearl.trio.first == stray_tip {
        <circle class="beacon" cx={pearl.place.x} cy={pearl.place.y} r="0.24"/>
      }
      <circle class="pearl" cx={pearl.place.x} cy={pearl.place.y} r="0.115"/>
    }
  </g>
}

pub view Arrows() {
  pearl = aim.chosen else return

  <g class="arrows" key={svg.pair(pearl.place)}>
    <polygon class="chosen" points={svg.points(pearl.outline)}/>
    <circle class="hub" cx={pearl.place.x} cy={pearl.place.y} r="0.17"/>
    for i, arrow in aim.arrows key i {
      <g
        class="arrow"
        class.is-aimed={aim.aimed == arrow}
        transform="translate({svg.pair(arrow.place)}) scale({aim.arrow_radius})"
      >
        <path
          d="M1.45,0L.56,.7A.9,.9 0 1 1 .56,-.7Z"
          transform="rotate({arrow.heading.degrees()})"
        />
        <text y="3.6" transform="scale(0.1)">"{arrow.flip_count}"</text>
      </g>
    }
  </g>
}

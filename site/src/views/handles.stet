// The pearls that mark the hexagons, and the arrows round the chosen one.
import ../picture/svg
import ../rules/hexagon { Side }
import ../rules/vector { Vector }
import ../state/aim
import ../state/guide
import ../state/play

// A newcomer is shown the pearl at the tip of the first puzzle's stray diamond.
const stray_tip = Side { tile: 3, index: 0 }

pub view Pearls() {
  <g class="pearls" class.is-dimmed={aim.chosen is not none}>
    if aim.hovered is some(pearl) {
      <polygon class="hovered" points={svg.points(pearl.outline)}/>
    }
    for pearl in aim.pearls key svg.pair(pearl.place) {
      if guide.lit.has(pearl) {
        <Sparkle place={pearl.place} radius={0.28 + 0.02 * play.extent}/>
      }
      if play.is_first_run and pearl.trio.first == stray_tip {
        <circle class="beacon" cx={pearl.place.x} cy={pearl.place.y} r="0.24"/>
      }
      <circle class="pearl" cx={pearl.place.x} cy={pearl.place.y} r="0.115"/>
    }
  </g>
}

// The four rays of a lit pearl.
pub view Sparkle(place: Vector, radius: F64) {
  <path
    class="sparkle"
    role="img"
    aria-label="Lit pearl"
    d="M0,-1L.32,-.32L1,0L.32,.32L0,1L-.32,.32L-1,0L-.32,-.32Z"
    transform="translate({svg.pair(place)}) scale({radius})"
  />
}

// Tells a screen reader what the sparkles show.
pub view Narration() {
  <p id="narration" class="sr-only" aria-live="polite">{narration()}</p>
}

fn narration() -> Text {
  if not guide.is_on or play.is_won { return "" }
  pearl = (aim.chosen else aim.hovered)
    else return "{guide.lit.size} of {aim.pearls.size} pearls {if guide.lit.size == 1 { "is" } else { "are" }} lit."

  // With its number, each pearl is announced even if the last was just like it.
  at = aim.pearls.find(pearl) else panic("only a pearl on the board can be picked")
  "Pearl {at + 1} is {if guide.lit.has(pearl) { "lit" } else { "not lit" }}."
}

pub view Arrows() {
  pearl = aim.chosen else return

  <g class="arrows" key={svg.pair(pearl.place)}>
    <polygon class="chosen" points={svg.points(pearl.outline)}/>
    <circle class="hub" cx={pearl.place.x} cy={pearl.place.y} r="0.17"/>
    for i, arrow in aim.arrows key i {
      <g
        class="arrow"
        class.is-aimed={aim.aimed == arrow}
        transform="translate({svg.pair(arrow.place)}) scale({aim.arrow_radius})"
      >
        <path
          d="M1.45,0L.56,.7A.9,.9 0 1 1 .56,-.7Z"
          transform="rotate({arrow.heading.degrees()})"
        />
        <text y="3.6" transform="scale(0.1)">"{arrow.flip_count}"</text>
      </g>
    }
  </g>
}

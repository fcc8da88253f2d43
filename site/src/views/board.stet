// The picture that the game is played on.
import ../rules/vector { Vector }
import ../state/aim
import ../state/motion
import ../state/play
import ../state/presses
import ./effects { Radiance, Splashes }
import ./handles { Arrows, Narration, Pearls }
import ./mosaic { Frame, Mosaic }
import ./preview { Preview }

pub view Board() {
  <svg
    id="board"
    class.is-pointing={aim.hovered is not none or aim.pointed is not none}
    viewBox="{-play.extent} {-play.extent} {2.0 * play.extent} {2.0 * play.extent}"
    role="application"
    aria-label="Mosaic. Use the arrow keys and Enter to choose a pearl, and then an arrow."
    tabindex="0"
    on.keydown={presses.board_key_down(event)}
    on.pointerdown={presses.board_pointer_down(event, place_of(event))}
    on.pointermove={aim.pointer_move(event.id, place_of(event))}
    on.pointerup={presses.board_pointer_up(event)}
    on.pointercancel={aim.pointer_lost()}
    on.pointerleave={aim.pointer_lost()}
  >
    <Frame tiles={play.tiles}/>
    <Mosaic/>
    <Splashes/>
    if play.shows_star { <Radiance tiles={play.tiles}/> }
    if not motion.is_moving { <Pearls/> }
    if aim.preview is some(ripple) { <Preview ripple={ripple}/> }
    <Arrows/>
  </svg>
  <Narration/>
}

fn place_of(event: PointerEvent) -> Vector {
  Vector { x: event.x / event.width - 0.5, y: event.y / event.height - 0.5 }.times(
    2.0 * play.extent
  )
}

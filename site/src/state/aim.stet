// Choosing a run: first a pearl, and then one of its arrows.
import ../picture/ripple { ripple_of }
import ../picture/targets { Arrow, Pearl }
import ../rules/vector { Vector }
import ./motion
import ./play

// A press that strays less than this many tile edges is a tap.
const least_drag = 0.55

data Press { pointer: Int, start: Vector, is_on_pearl: Bool }

var press: Press? = none
pub var hovered: Pearl? = none
pub var chosen: Pearl? = none
pub var aimed: Arrow? = none

pub live pearls: List<Pearl> = if play.is_won { [] } else { targets.pearls(play.tiles) }
pub live arrows: List<Arrow> = @chosen.map(pearl => targets.arrows(play.game.patch, pearl)) else []
pub live preview = if @aimed is some(arrow) { ripple_of(play.game.patch, arrow.move) } else { none }

// Arrows grow with the patch, so that they stay large enough to press.
pub live arrow_radius = 0.16 + 0.035 * play.extent

pub fn clear() {
  @press = none
  @hovered = none
  @chosen = none
  @aimed = none
}

pub fn pointer_down(pointer: Int, place: Vector) {
  // A second finger is the start of a pinch.
  if @press is some(press) and press.pointer != pointer { return clear() }

  // The pearls are hidden while a run plays, so a press then only skips to its end.
  if motion.is_moving { return motion.stop() }

  @aimed = arrow_under(place)
  @press = Press { pointer, start: place, is_on_pearl: @aimed is none }
  @hovered = none
  if @aimed is none { @chosen = targets.pearl_near(@pearls, place) }
}

pub fn pointer_move(pointer: Int, place: Vector) {
  if @press is some(press) {
    if press.pointer != pointer { return }
    @aimed = if press.is_on_pearl { dragged_arrow(press.start, place) } else { arrow_under(place) }
  } else {
    @aimed = arrow_under(place)
    @hovered = if @aimed is none { targets.pearl_near(@pearls, place) } else { none }
  }
}

pub fn pointer_up(pointer: Int) {
  if @press?.pointer != pointer { return }
  @press = none
  if @aimed?.move is some(move) { play.send(move) }
}

// The pointer has left the picture, or the browser has taken it over.
pub fn pointer_lost() {
  @press = none
  @hovered = none
  @aimed = none
}

fn arrow_under(place: Vector) -> Arrow? { targets.arrow_near(@arrows, place, @arrow_radius * 1.5) }

// A drag is called off by bringing it back to its pearl.
fn dragged_arrow(start: Vector, end: Vector) -> Arrow? {
  pearl = try @chosen
  if min(end.distance(start), end.distance(pearl.place)) < least_drag { return none }
  targets.arrow_toward(@arrows, pearl.place, end)
}

// Choosing a run: first a pearl, and then one of its arrows.
import ../picture/ripple { ripple_of }
import ../picture/targets { Arrow, Pearl }
import ../rules/run { Move, moves_from }
import ../rules/vector { Vector }
import ./motion
import ./play

// A press that strays less than this many tile edges is a tap.
const least_drag = 0.55

data Press { pointer: Int, start: Vector, is_on_pearl: Bool }

var press: Press? = none
pub var hovered: Pearl? = none
pub var chosen: Pearl? = none

// The pointer aims for as long as it's on an arrow. An arrow that's pinned stays aimed without it.
pub var pointed: Arrow? = none
var pinned: Arrow? = none

pub live aimed = @pointed else @pinned
pub live pearls: List<Pearl> = if play.is_won { [] } else { targets.pearls(play.tiles) }
pub live arrows: List<Arrow> = @chosen.map(pearl => targets.arrows(play.game.patch, pearl)) else []
pub live preview = if @aimed is some(arrow) { ripple_of(play.game.patch, arrow.move) } else { none }

// Arrows grow with the patch, so that they stay large enough to press.
pub live arrow_radius = 0.16 + 0.035 * play.extent

pub fn clear() {
  @press = none
  @hovered = none
  @chosen = none
  @pointed = none
  @pinned = none
}

pub fn hover(pearl: Pearl) {
  clear()
  motion.stop()
  @hovered = pearl
}

// Chooses the pearl that this move starts from, and aims its arrow.
pub fn pin(move: Move) {
  clear()
  motion.stop()
  @chosen = @pearls.first_where(pearl => moves_from(pearl.trio).has(move))
  @pinned = @arrows.first_where(arrow => arrow.move == move)
}

pub fn pointer_down(pointer: Int, place: Vector) {
  // A second finger is the start of a pinch.
  if @press is some(press) and press.pointer != pointer { return clear() }

  // The pearls are hidden while a run plays, so a press then only skips to its end.
  if motion.is_moving { return motion.stop() }

  @pointed = arrow_under(place)
  @press = Press { pointer, start: place, is_on_pearl: @pointed is none }
  @hovered = none
  if @pointed is not none { return }
  pearl = targets.pearl_near(@pearls, place)
  if pearl != @chosen { @pinned = none }
  @chosen = pearl
}

pub fn pointer_move(pointer: Int, place: Vector) {
  if @press is some(press) {
    if press.pointer != pointer { return }
    @pointed = if press.is_on_pearl {
      dragged_arrow(press.start, place)
    } else {
      arrow_under(place)
    }
  } else {
    @pointed = arrow_under(place)
    @hovered = if @pointed is none { targets.pearl_near(@pearls, place) } else { none }
  }
}

pub fn pointer_up(pointer: Int) {
  if @press?.pointer != pointer { return }
  @press = none
  if @pointed?.move is some(move) { play.send(move) }
}

// The pointer has left the picture, or the browser has taken it over.
pub fn pointer_lost() {
  @press = none
  @hovered = none
  @pointed = none
}

fn arrow_under(place: Vector) -> Arrow? { targets.arrow_near(@arrows, place, @arrow_radius * 1.5) }

// A drag is called off by bringing it back to its pearl.
fn dragged_arrow(start: Vector, end: Vector) -> Arrow? {
  pearl = try @chosen
  if min(end.distance(start), end.distance(pearl.place)) < least_drag { return none }
  targets.arrow_toward(@arrows, pearl.place, end)
}

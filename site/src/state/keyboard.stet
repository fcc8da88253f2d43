// Playing by keys. The arrow keys walk from pearl to pearl, or round a chosen pearl's arrows.
import ../picture/targets { Pearl, pearl_beyond }
import ../rules/vector { Vector }
import ./aim
import ./play

// A run takes its pearl away, so the next walk starts from the nearest one to here.
var last_place = Vector {}

// `may_send` is false for a key that's held down, or that came before a hint was drawn.
pub fn press(event: KeyEvent, may_send: Bool) {
  if event.alt or event.ctrl or event.meta { return }
  match event.key {
    "ArrowLeft" => steer(Vector { x: -1.0 }, -1)
    "ArrowUp" => steer(Vector { y: -1.0 }, -1)
    "ArrowRight" => steer(Vector { x: 1.0 }, 1)
    "ArrowDown" => steer(Vector { y: 1.0 }, 1)
    "Enter" | " " => if may_send { confirm() }
    "Escape" => if aim.chosen is some(pearl) { visit(pearl) }
    else => return
  }

  event.prevent_default()
}

fn steer(heading: Vector, turns: Int) {
  if aim.chosen is none { walk(heading) } else { turn(turns) }
}

fn walk(heading: Vector) {
  here = aim.hovered else return resume()
  if pearl_beyond(aim.pearls, here.place, heading) is some(pearl) { visit(pearl) }
}

fn resume() {
  if aim.pearls.min_by(pearl => pearl.place.distance(@last_place)) is some(nearest) {
    visit(nearest)
  }
}

fn visit(pearl: Pearl) {
  @last_place = pearl.place
  aim.hover(pearl)
}

fn turn(turns: Int) {
  next = aim.arrows.find_where(arrow => arrow == aim.aimed).map(at => at + turns) else 0
  aim.pin(aim.arrows[next.floor_mod(aim.arrows.size)].move)
}

fn confirm() {
  if aim.aimed is some(arrow) {
    play.send(arrow.move)
  } else if (aim.chosen else aim.hovered) is some(pearl) {
    aim.pin(pearl.trio.first)
  } else {
    resume()
  }
}

import random
import test_tabs { css, open_tab, wait }
import ../picture/svg
import ../player { place, text, tip_pearl }
import ../puzzles { Puzzle }
import ../rules/run { Move, moves_from, send }

const headings = [Vector { x: 1.0 }, Vector { x: -1.0 }, Vector { y: 1.0 }, Vector { y: -1.0 }]

test "the first puzzle can be won by keys alone" with test_tabs {
  tab = open_tab("/")
  tab.focus(css("#board"))
  for key in ["enter", "down", "right", "up", "up", "left", "down", "right", "down", "enter"] {
    tab.press(key)
  }

  expect svg.pair(place(tab, ".hub")) == svg.pair(tip_pearl)
  tab.press("enter")
  wait(1s)
  expect text(tab, "#status") == "A star in 1 run, right on par. Unaided."
  tab.press("enter")
  expect text(tab, "#title") == "No. 2 Two Strays" and tab.is_focused(css("#board"))
}

test "the keys go round all six arrows, and Escape lets go" with test_tabs {
  tab = open_tab("/")
  tab.press_in(css("#board"), "enter")
  tab.press("enter")
  var seen = List<Vector>()
  for _ in 0..6 {
    tab.press("left")
    expect not seen.has(place(tab, ".is-aimed"))
    seen.push(place(tab, ".is-aimed"))
  }

  tab.press("escape")
  expect tab.count(css(".arrow")) == 0 and tab.count(css(".hovered")) == 1
  expect text(tab, "#runs") == "0"
}

// Whether the arrow keys lead from each pearl to every other.
fn is_walkable(all: [Pearl]) -> Bool {
  steps =
    all.map(from => headings.filter_map(way => all.find(try pearl_beyond(all, from.place, way))))
  for start in 0..all.size {
    var reached: List<Int> = [start], at = 0
    while at < reached.size {
      for next in steps[reached[at]] {
        if not reached.has(next) { reached.push(next) }
      }

      at += 1
    }

    if reached.size < all.size { return false }
  }

  true
}

test "every pearl of a new puzzle can be walked to" {
  expect is_walkable(targets.pearls(Puzzle(each(1..=12)).patch().tiles))
}

test "every pearl can be walked to from every other, all through a game" (seed: u16) {
  set_time_limit(120s)
  var rng = random.new(seed)
  var patch = Puzzle(rng.between(1, 6)).patch()
  for _ in 0..100 {
    all = targets.pearls(patch.tiles)
    expect is_walkable(all)
    move = rng.choice(all.flat_map(pearl => moves_from(pearl.trio))) else panic("there's no pearl")
    _ = send(edit patch, move)
  }
}

test "a pearl that's crowded by others in mid-game can be walked to" {
  var patch = Puzzle(5).patch()
  for move in [Move(29, 1), Move(45, 3), Move(17, 3)] { _ = send(edit patch, move) }
  all = targets.pearls(patch.tiles)
  crowded = targets.pearl_near(all, Vector { x: 3.441, y: 2.118 }) else panic("there's no pearl")
  expect all.any(from => headings.any(heading => pearl_beyond(all, from.place, heading) == crowded))
}

import test_tabs { css, open_tab, wait }
import ../picture/svg
import ../player { place, text, tip_pearl }
import ../puzzles { Puzzle }
import ../rules/run { Move, send }

const headings = [Vector { x: 1.0 }, Vector { x: -1.0 }, Vector { y: 1.0 }, Vector { y: -1.0 }]

test "the first puzzle can be won by keys alone" with test_tabs {
  tab = open_tab("/")
  tab.focus(css("#board"))
  for key in ["enter", "down", "right", "up", "up", "left", "down", "enter"] { tab.press(key) }
  expect svg.pair(place(tab, ".hub")) == svg.pair(tip_pearl)
  tab.press("enter")
  wait(1s)
  expect text(tab, "#status") == "A star in 1 run, right on par."
  tab.press("enter")
  expect text(tab, "#title") == "No. 2 Two Strays" and tab.is_focused(css("#board"))
}

test "the keys go round all six arrows, and Escape lets go" with test_tabs {
  tab = open_tab("/")
  tab.press_in(css("#board"), "enter")
  tab.press("enter")
  var seen = List<Vector>()
  for _ in 0..6 {
    tab.press("left")
    expect not seen.has(place(tab, ".is-aimed"))
    seen.push(place(tab, ".is-aimed"))
  }

  tab.press("escape")
  expect tab.count(css(".arrow")) == 0 and tab.count(css(".hovered")) == 1
  expect text(tab, "#runs") == "0"
}

test "every pearl of a new puzzle can be walked to" {
  all = targets.pearls(Puzzle(each(1..=12)).patch().tiles)
  var reached: List<Pearl> = [all[0]], at = 0
  while at < reached.size {
    for heading in headings {
      next = pearl_beyond(all, reached[at].place, heading) else continue
      if not reached.has(next) { reached.push(next) }
    }

    at += 1
  }

  expect reached.size == all.size
}

test "a pearl that's crowded by others in mid-game can be walked to" {
  var patch = Puzzle(5).patch()
  for (tile, index) in [(29, 1), (45, 3), (17, 3)] { _ = send(edit patch, Move { tile, index }) }
  all = targets.pearls(patch.tiles)
  crowded = targets.pearl_near(all, Vector { x: 3.441, y: 2.118 }) else panic("there's no pearl")
  expect all.any(from => headings.any(heading => pearl_beyond(all, from.place, heading) == crowded))
}

import random
import test_tabs { BrowserTab, css, open_tab, wait }
import ../player {
  click, drag, follow_hints, harmful_arrow, play_hint, point, show_hint, text, tip_pearl,
  wait_for_hint, west_pearl, winning_arrow,
}
import ../puzzles { Puzzle, search_width }
import ../routes { nearly_upside_down }
import ../rules/neighbors { hexagons }
import ../rules/run { moves_from }
import ../rules/vector { Vector }
import ../saves { save_moves }
import ../solver/search { find_route }

with test_tabs

test "following the hints makes par" {
  set_time_limit(120s)
  tab = open_tab("/?puzzle=4")
  follow_hints(tab)
  expect text(tab, "#status") == "A star in 5 runs, right on par. With help."
}

test "following the hints makes par even if the page is reloaded on the way" {
  set_time_limit(120s)
  tab = open_tab("/?puzzle=23")
  play_hint(tab)
  tab.reload()
  follow_hints(tab)
  expect text(tab, "#status") == "A star in 11 runs, right on par. With help."
}

test "after a Restart, the hints don't repeat the player's own runs" {
  tab = open_tab("/?puzzle=3")
  save_moves(tab, 3, [Move(0, 0)])
  show_hint(tab)
  tab.click("Restart")
  follow_hints(tab)
  expect text(tab, "#status") == "A star in 2 runs, right on par. With help."
}

test "hints find a new way when the player strays from the last one" {
  tab = open_tab("/")
  show_hint(tab)
  drag(tab, west_pearl, harmful_arrow)
  expect text(tab, "#beads") == "6"
  follow_hints(tab)
  expect text(tab, "#beads") == "0"
}

test "a hint costs no run, and stays while the pointer wanders" {
  tab = open_tab("/")
  show_hint(tab)
  point(tab, Vector { x: -4.0, y: -4.0 })
  expect text(tab, "#status").ends_with("That makes the star!") and text(tab, "#runs") == "0"
}

test "one puzzle's hint is never given for another" {
  tab = open_tab("/")
  show_hint(tab)
  tab.click(css("#puzzle-2"))
  follow_hints(tab)
  expect text(tab, "#status") == "A star in 2 runs, right on par. With help."
}

test "the rest of a long route is dropped once the player strays from it" {
  tab = open_tab("/?puzzle=10")
  show_hint(tab)
  for key in ["escape", "left", "enter", "enter"] { tab.press_in(css("#board"), key) }
  expect text(tab, "#runs") == "1"
  tab.click("Hint")
  expect tab.attribute("Hint", "aria-busy") == "true"
  wait_for_hint()
  expect tab.is_visible("Play it")
}

test "a hint is only shown, even if the player has already aimed that very run" {
  tab = open_tab("/")
  click(tab, tip_pearl)
  tab.press_in(css("#board"), "right")
  show_hint(tab)
  expect text(tab, "#runs") == "0" and tab.is_visible("Play it")
}

test "whichever arrow is aimed, a hint takes one press to show and another to play" {
  set_time_limit(120s)
  (number, turns) = (each(1, 2, 3), each(0..6))
  tab = open_tab("/?puzzle={number}")

  // This leaves the keys at the pearl that the hint will choose, and the page with no route for it.
  tab.press_in(css("#board"), "h")
  wait_for_hint()
  tab.press("escape")
  tab.click(css("#puzzle-{number % 3 + 1}"))
  tab.press("h")
  wait_for_hint()
  tab.click(css("#puzzle-{number}"))

  for key in ["enter", "enter"] { tab.press_in(css("#board"), key) }
  for _ in 0..turns { tab.press("right") }
  for (label, runs) in [("Hint", "0"), ("Play it", "1")] {
    tab.click(label)
    wait_for_hint()
    expect text(tab, "#runs") == runs
  }
}

// Every way to send the first puzzle's hint.
type Press = mouse | finger | enter | space | shortcut | board_key | board_pointer

const hint_button = ".controls button:nth-child(5)"

fn begin(tab: BrowserTab, press: Press) {
  match press {
    :mouse => tab.hover(css(hint_button))
    :finger => tab.finger_down(css(hint_button), 10.0, 10.0)
    :enter | :space => tab.focus(css(hint_button))
    :shortcut => tab.key_down("h")
    :board_key => tab.focus(css("#board"))
    :board_pointer => point(tab, winning_arrow)
  }

  if press is :mouse | :board_pointer { tab.pointer_down() }
  if press is :enter | :board_key { tab.key_down("enter") }
  if press is :space { tab.key_down("space") }
}

// A key that's held repeats before it's let go.
fn end(tab: BrowserTab, press: Press) {
  key = match press {
    :mouse | :board_pointer => return tab.pointer_up()
    :finger => return tab.finger_up()
    :enter | :board_key => "enter"
    :space => "space"
    :shortcut => "h"
  }

  tab.key_repeat(key)
  tab.key_up(key)
}

// A page test draws before each step, so test/quick_hints.mjs has the presses that come just
// before.
test "a press of any kind that began during the search sends nothing, and the next one does" {
  set_time_limit(120s)
  (press, is_held) = (Press.all[each(0..Press.all.size)], each(false, true))
  tab = open_tab("/?puzzle=1")
  tab.click("Hint")
  begin(tab, press)
  if is_held { wait(600ms) }
  end(tab, press)
  wait(1s)
  expect text(tab, "#runs, {hint_button}") == "0|Play it"
  begin(tab, press)
  end(tab, press)
  expect text(tab, "#runs") == "1"
}

test "the hint is the run that makes the star upside down" {
  tab = open_tab("/?puzzle=3")
  save_moves(tab, 3, nearly_upside_down)
  expect text(tab, "#runs, #beads") == "7|1"
  play_hint(tab)
  wait(3s)
  expect text(tab, "#status") == "A star in 8 runs, 6 over par. With help."
    and text(tab, "#best") == "8"
}

// The game after each run that can be sent.
fn sequels(game: Game) -> List<Game> {
  hexagons(game.patch.tiles).flat_map(moves_from).map(move => {
    var next = copy game
    expect next.play(move)
    next
  })
}

test "wherever one run makes a star, the hint is such a run, whatever was hinted before" {
  set_time_limit(120s)
  var rng = random.new(each(0..3)), game = Game(Puzzle(3).patch())
  upright = find_route(game.patch, search_width) else panic("no route was found")
  for move in each(upright[..1].list(), nearly_upside_down) { expect game.play(move) }
  tab = open_tab("/?puzzle=3")
  for _ in 0..6 {
    // The player misses the win, and may ask for a hint before taking that run back.
    misses = sequels(game).filter(next => not next.is_won())
    save_moves(tab, 3, misses[rng.below(misses.size)].moves)
    if rng.below(2) == 0 { show_hint(tab) }
    tab.click("Undo")
    play_hint(tab)
    expect tab.is_disabled("Hint") and text(tab, "#runs") == "{game.moves.size + 1}"

    // The next position is a run further on, and still one from a star.
    loop {
      game = copy misses[rng.below(misses.size)]
      if sequels(game).any(next => next.is_won()) { break }
    }
  }
}

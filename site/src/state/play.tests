import random
import test_tabs { BrowserTab, css, open_tab, wait }
import ../player { drawn_tiles, send_a_run, text }
import ../routes { refused, two_runs }
import ../saves { save_moves, saved_in, stored_texts }

with test_tabs

test "a game goes on when nothing more can be saved" {
  tab = open_tab("/?puzzle=5")
  send_a_run(tab)
  tab.set_storage_full(true)
  for _ in 0..3 { send_a_run(tab) }
  tab.press("ctrl+z")
  expect text(tab, "#runs") == "3"
}

test "a Restart can still be undone after a press of the open puzzle's button" {
  tab = open_tab("/?puzzle=7")
  for _ in 0..2 { send_a_run(tab) }
  wait(5s)
  before = drawn_tiles(tab)
  tab.click("Restart")
  expect drawn_tiles(tab) != before
  tab.click(css("#puzzle-7"))
  expect tab.is_enabled("Undo")
  tab.click("Undo")
  expect text(tab, "#runs") == "2" and drawn_tiles(tab) == before
}

fn appearance(tab: BrowserTab) -> (Text, Int, Map<Text, Text>) {
  (tab.screen(), tab.count(css(".arrow")), stored_texts(tab))
}

test "a game goes just the same if the open puzzle's button is pressed at every turn" {
  set_time_limit(120s)
  var rng = random.new(each(0..3))
  (plain, pressed) = (open_tab("/?puzzle=5"), open_tab("/?puzzle=5", browser: "other"))
  for _ in 0..30 {
    // These aim, send, undo, redo and restart.
    keys = ["enter enter", "enter enter enter", "ctrl+z", "ctrl+shift+z", "r"][rng.below(5)]
    for key in keys.split(' ') {
      for tab in [plain, pressed] { tab.press_in(css("#board"), key) }
    }

    pressed.click(css("#puzzle-5"))
    expect appearance(pressed) == appearance(plain)
  }
}

test "opening a puzzle leaves its saved runs alone, even those that it can't replay" {
  tab = open_tab("/?puzzle=1")
  save_moves(tab, 5, [refused, two_runs[0]])
  tab.click(css("#puzzle-5"))
  expect text(tab, "#runs") == "0" and saved_in(tab).moves(5).size == 2
}

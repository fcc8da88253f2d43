import random
import test_tabs { BrowserTab, css, open_tab, wait }
import ../player { drawn_tiles, send_a_run, text, wait_for_held_saves }
import ../routes { refused, two_runs }
import ../saves { pass_on, save_moves, saved_in, stored_texts }

with test_tabs

test "a tab that was left open doesn't erase the runs that were made in another" {
  (older, newer) = (open_tab("/?puzzle=7"), open_tab("/?puzzle=7"))
  for _ in 0..3 { send_a_run(newer) }
  newer.close()
  send_a_run(older)
  older.reload()
  expect text(older, "#runs") == "4"
}

test "a tab that missed a save says so in place of its run, and can then play on" {
  tab = open_tab("/?puzzle=5")
  save_moves(tab, 5, two_runs, is_heard: false)
  send_a_run(tab)
  expect text(tab, "#runs") == "2" and tab.count(css(".splash")) == 0
  expect tab.is_visible("This puzzle was played in another tab. Here's where it was left.")
  send_a_run(tab)
  expect text(tab, "#runs") == "3" and tab.count(css(".splash")) == 1
}

test "another tab's work on a different puzzle leaves Redo and the aim alone" {
  (tab, other) = (open_tab("/?puzzle=5"), open_tab("/?puzzle=6"))
  send_a_run(tab)
  for key in ["ctrl+z", "enter", "enter"] { tab.press(key) }
  send_a_run(other)
  expect tab.is_enabled("Redo") and tab.count(css(".is-aimed")) == 1
}

test "a game goes on when nothing more can be saved" {
  tab = open_tab("/?puzzle=5")
  send_a_run(tab)
  tab.set_storage_full(true)
  for _ in 0..3 { send_a_run(tab) }
  tab.press("ctrl+z")
  expect text(tab, "#runs") == "3"
}

test "a game goes on when another tab saves moves that the rules refuse" {
  tab = open_tab("/?puzzle=5")
  save_moves(tab, 5, [refused])
  send_a_run(tab)
  expect text(tab, "#runs") == "1"
}

type Deed = run | undo | restart | reopen

fn saved_moves(tab: BrowserTab) -> List<Move> { saved_in(tab).moves(5) }

fn carry_out(tab: BrowserTab, deed: Deed) {
  match deed {
    :run => send_a_run(tab)
    :undo => tab.press("ctrl+z")
    :restart => tab.press("r")
    :reopen => for number in [1, 5] { tab.click(css("#puzzle-{number}")) }
  }
}

fn is_result(deed: Deed, before: [Move], after: [Move]) -> Bool {
  match deed {
    :run => after.size == before.size + 1 and after[..before.size] == before
    :undo => before.is_empty() or after == before[..before.size - 1]
    :restart => after.is_empty()
    :reopen => after == before
  }
}

test "two tabs play one game, and neither changes runs that it hasn't shown" {
  set_time_limit(120s)
  var rng = random.new(each(0..4))

  // Each has a browser of its own, so that the test can choose which saves the other hears of. A
  // frozen tab hears of none.
  tabs = [open_tab("/?puzzle=5", browser: "left"), open_tab("/?puzzle=5", browser: "right")]
  var is_behind = [false, false]
  for _ in 0..60 {
    own = rng.below(2)
    (tab, deed, is_heard) = (tabs[own], Deed.all[rng.below(Deed.all.size)], rng.below(2) == 0)
    (before, shown) = (saved_moves(tab), text(tab, "#runs"))
    carry_out(tab, deed)
    wait_for_held_saves()
    after = saved_moves(tab)
    if is_behind[own] and after == before { continue }
    expect shown == "{before.size}" and is_result(deed, before, after)
    expect text(tab, "#runs") == "{after.size}"
    if after == before { continue }

    pass_on(tab, stored_texts(tabs[1 - own]), tabs[1 - own], is_heard: is_heard)
    is_behind[own] = false
    is_behind[1 - own] = not is_heard
  }
}

test "a Restart can still be undone after a press of the open puzzle's button" {
  tab = open_tab("/?puzzle=7")
  for _ in 0..2 { send_a_run(tab) }
  wait(5s)
  before = drawn_tiles(tab)
  tab.click("Restart")
  expect drawn_tiles(tab) != before
  tab.click(css("#puzzle-7"))
  expect tab.is_enabled("Undo")
  tab.click("Undo")
  expect text(tab, "#runs") == "2" and drawn_tiles(tab) == before
}

fn appearance(tab: BrowserTab) -> (Text, Int, Map<Text, Text>) {
  (tab.screen(), tab.count(css(".arrow")), stored_texts(tab))
}

test "a game goes just the same if the open puzzle's button is pressed at every turn" {
  set_time_limit(120s)
  var rng = random.new(each(0..3))
  (plain, pressed) = (open_tab("/?puzzle=5"), open_tab("/?puzzle=5", browser: "other"))
  for _ in 0..30 {
    // These aim, send, undo, redo and restart.
    keys = ["enter enter", "enter enter enter", "ctrl+z", "ctrl+shift+z", "r"][rng.below(5)]
    for key in keys.split(' ') {
      for tab in [plain, pressed] { tab.press_in(css("#board"), key) }
    }

    pressed.click(css("#puzzle-5"))
    expect appearance(pressed) == appearance(plain)
  }
}

test "opening a puzzle leaves its saved runs alone, even those that it can't replay" {
  tab = open_tab("/?puzzle=1")
  save_moves(tab, 5, [refused, two_runs[0]])
  tab.click(css("#puzzle-5"))
  expect text(tab, "#runs") == "0" and saved_moves(tab).size == 2
}

test "a puzzle opens with the runs that another tab saved, even if this one didn't hear of them" {
  tab = open_tab("/?puzzle=1")
  save_moves(tab, 5, two_runs, is_heard: false)
  tab.click(css("#puzzle-5"))
  expect text(tab, "#runs") == "2" and saved_moves(tab).size == 2
}

// With nothing focused, the page can't tell how long a key has waited.
test "a change that may have been made from old news gives way to the news, and says so" {
  tab = open_tab("/?puzzle=5")
  save_moves(tab, 5, [two_runs[0]])
  tab.press("r")
  expect text(tab, "#runs") == "0" and saved_moves(tab).size == 1
  has_news = each(false, true)
  if has_news { save_moves(tab, 5, two_runs) }

  wait_for_held_saves()
  kept = if has_news { 2 } else { 0 }
  expect text(tab, "#runs") == "{kept}" and saved_moves(tab).size == kept
  expect tab.is_visible("This puzzle was played in another tab. Here's where it was left.")
    == has_news
}

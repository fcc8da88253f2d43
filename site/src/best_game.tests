// Bringing back a puzzle's best game.
import test_tabs { BrowserTab, css, open_tab }
import ./player { drawn_tiles, follow_hints, is_helped, send_a_run, send_by_hand, text }
import ./routes { long, nearly_upside_down, other_long, short, upside_down_ending }
import ./rules/run { Move }
import ./saves { SavedGame, save_game, saved_in, stored_texts, unheard, won_by }

with test_tabs

fn click_each(tab: BrowserTab, labels: [Str]) {
  for label in labels { tab.click(label) }
}

fn shows_star(tab: BrowserTab) -> Bool { tab.count(css(".radiance")) == 1 }

test "the best game comes back at once after a Restart and a reload, and undoes run by run" {
  set_time_limit(120s)
  tab = open_tab("/?puzzle=2")
  expect tab.is_disabled("Best game")
  send_by_hand(tab, long)
  won = drawn_tiles(tab)
  expect text(tab, "#best") == "3" and tab.is_disabled("Best game")
  tab.click("Restart")
  tab.reload()
  tab.click("Best game")
  expect text(tab, "#runs, #beads") == "3|0" and drawn_tiles(tab) == won
  expect shows_star(tab) and tab.count(css(".splash")) == 0
  expect text(tab, "#status") == "A star in 3 runs, 1 over par. Unaided."
  expect tab.is_disabled("Best game")
  for beads in ["2", "4", "4"] {
    tab.click("Undo")
    expect text(tab, "#beads") == beads
  }

  expect tab.is_disabled("Undo")
}

test "a shorter ending to the best game is the new best game" {
  set_time_limit(120s)
  tab = open_tab("/?puzzle=2")
  send_by_hand(tab, other_long)
  tab.click("Restart")
  tab.reload()
  click_each(tab, ["Best game", "Undo", "Undo"])
  send_by_hand(tab, [Move(3, 0)])
  expect text(tab, "#best, #unaided") == "2|2"
  click_each(tab, ["Restart", "Best game"])
  expect text(tab, "#runs") == "2"
}

test "of two wins in as many runs, the later is kept, even if Undo reached it" {
  set_time_limit(120s)
  tab = open_tab("/?puzzle=2")
  send_by_hand(tab, long)
  tab.click("Restart")
  send_by_hand(tab, other_long)
  click_each(tab, ["Restart", "Best game", "Undo", "Undo"])
  expect text(tab, "#runs, #beads") == "1|2"

  // These lead back through the second win to the first.
  for _ in 0..6 { tab.click("Undo") }
  click_each(tab, ["Restart", "Best game", "Undo", "Undo"])
  expect text(tab, "#runs, #beads") == "1|4"
}

test "a longer win leaves the best game alone, and one more Undo returns to it" {
  set_time_limit(120s)
  tab = open_tab("/?puzzle=2")
  send_by_hand(tab, short)
  tab.click("Restart")
  send_by_hand(tab, long)
  tab.click("Best game")
  expect text(tab, "#runs") == "2"
  for runs in ["1", "0", "3"] {
    tab.click("Undo")
    expect text(tab, "#runs") == runs
  }

  expect shows_star(tab) and text(tab, "#best") == "2" and tab.is_enabled("Best game")
}

test "the key brings back a wild patch's own best game, in every tab and for good" {
  set_time_limit(180s)
  tab = open_tab("/?puzzle=1234")
  send_by_hand(tab, [Move(12, 0), Move(16, 3), Move(0, 0), Move(1, 3), Move(3, 0)])
  tab.click("Restart")
  tab.click(css("#puzzle-1"))
  expect tab.is_disabled("Best game")
  tab.back()
  other = open_tab("/?puzzle=1234")
  tab.press("m")
  for shown in [tab, other] {
    expect text(shown, "#runs") == "5" and shows_star(shown)
    shown.reload()
    expect text(shown, "#runs") == "5" and shows_star(shown)
  }
}

test "a best game may end in an upside-down star" {
  set_time_limit(120s)
  tab = open_tab("/?puzzle=3")
  send_by_hand(tab, nearly_upside_down + [upside_down_ending])
  upside_down = drawn_tiles(tab)
  tab.click("Restart")
  tab.reload()
  tab.click("Best game")
  expect text(tab, "#runs") == "8" and shows_star(tab) and drawn_tiles(tab) == upside_down
}

test "the key does nothing with no best game, or with its runs on the board" {
  set_time_limit(120s)
  tab = open_tab("/?puzzle=2")
  for move in short {
    send_by_hand(tab, [move])
    before = (tab.screen(), stored_texts(tab))
    tab.press("m")
    expect (tab.screen(), stored_texts(tab)) == before
  }
}

// Opens puzzle 2 with no runs, and with `long` as its best game.
fn open_with_best(is_helped: Bool = false) -> BrowserTab {
  tab = open_tab("/?puzzle=2")
  save_game(tab, 2, won_by(long, is_helped: is_helped).restarted())
  tab
}

test "a best game that was helped comes back helped, and earns no Unaided" {
  set_time_limit(120s)
  tab = open_tab("/?puzzle=2")
  follow_hints(tab)
  tab.click("Restart")
  tab.reload()
  tab.click("Best game")
  expect text(tab, "#status") == "A star in 2 runs, right on par. With help."
  click_each(tab, ["Undo", "Redo", "Undo", "Undo"])
  tab.reload()
  send_by_hand(tab, short)
  expect text(tab, "#best, #unaided") == "2|–"

  // Replaying it by hand after a Restart still counts, and is then the best game.
  tab.click("Restart")
  send_by_hand(tab, short)
  click_each(tab, ["Restart", "Best game"])
  expect text(tab, "#best, #unaided") == "2|2" and not is_helped(tab)
}

test "a shorter ending to a helped best game is a new Best, but isn't unaided" {
  set_time_limit(120s)
  tab = open_with_best(is_helped: true)
  click_each(tab, ["Best game", "Undo", "Undo", "Undo"])
  send_by_hand(tab, short)
  expect text(tab, "#best, #unaided") == "2|–"
}

test "Best game ends the guide and the mark as a Restart does, and Undo brings the mark back" {
  tab = open_with_best()
  other = open_tab("/?puzzle=2")
  for shown in [tab, other] { shown.click("Guide") }
  tab.click("Best game")
  for shown in [tab, other] {
    expect not is_helped(shown) and not shown.is_visible("Knots")
  }

  click_each(tab, ["Undo", "Undo", "Undo"])
  expect text(tab, "#runs") == "0" and not is_helped(tab)
  tab.click("Undo")
  expect is_helped(tab) and tab.is_disabled("Undo")
}

test "Best game cuts a run short, ends Redo, and leaves the keys working" {
  tab = open_with_best()
  for _ in 0..2 { send_a_run(tab) }
  if each(false, true) { tab.click("Undo") }
  left = text(tab, "#runs")
  expect tab.count(css(".splash")) == 1 or tab.is_enabled("Redo")
  tab.click("Best game")
  expect tab.count(css(".splash")) == 0 and shows_star(tab) and tab.is_disabled("Redo")
  for runs in ["2", "1", "0", left] {
    tab.press("ctrl+z")
    expect text(tab, "#runs") == runs
  }
}

test "a tab that missed a run takes it up in place of the best game" {
  tab = open_with_best()
  unheard(tab, other => send_a_run(other))
  tab.click("Best game")
  expect text(tab, "#runs") == "1"
  expect tab.is_visible("This puzzle was played in another tab. Here's where it was left.")
}

test "a tab that missed a better win brings that one back" {
  set_time_limit(120s)
  tab = open_with_best()
  unheard(tab, other => {
    send_by_hand(other, short)
    click_each(other, ["Undo", "Undo"])
  })

  tab.click("Best game")
  expect text(tab, "#runs, #best") == "2|2" and shows_star(tab)
  click_each(tab, ["Undo", "Undo"])
  expect tab.is_disabled("Undo")
}

test "a mark that a tab didn't hear of comes back with the game that it left" {
  tab = open_with_best()
  unheard(tab, other => other.click("Guide"))
  tab.click("Best game")
  expect text(tab, "#runs") == "3" and not is_helped(tab)
  for _ in 0..4 { tab.click("Undo") }
  expect text(tab, "#runs") == "0" and is_helped(tab)
}

test "Best game works when nothing more can be saved, and keeps its mark" {
  tab = open_with_best(is_helped: true)
  tab.set_storage_full(true)
  click_each(tab, ["Best game", "Undo", "Redo"])
  expect text(tab, "#runs, #unaided") == "3|–" and is_helped(tab)
  tab.set_storage_full(false)
  tab.reload()
  expect text(tab, "#runs, #unaided") == "0|–" and tab.is_enabled("Best game")
}

test "a saved best game that makes no star doesn't replace the game on the board" {
  tab = open_with_best()
  send_a_run(tab)
  damaged = won_by(long[..2] + [each(Move(900, 0), Move(0, 3))]).restarted()
  save_game(tab, 2, SavedGame { ..damaged, moves: saved_in(tab).moves(2) })
  before = stored_texts(tab)
  tab.click("Best game")
  expect text(tab, "#runs") == "1" and stored_texts(tab) == before
  expect tab.is_visible("Your best game couldn't be read from this browser's storage.")
}

// The mark on a game that has been helped, and the score for doing without.
import test_tabs { css, open_tab }
import ../player {
  click, follow_hints, is_helped, listed, point, send_a_run, send_by_hand, show_hint, text,
  tip_pearl, wait_for_held_saves, wait_for_hint, winning_arrow,
}
import ../puzzles { Puzzle, search_width }
import ../routes { first_win, long, short }
import ../saves { Form, SavedGame, save_as, save_game, unheard, unmarked }
import ../solver/search { find_route }

with test_tabs

test "a hint marks its own game at once, in every tab and for good, and changes no score" {
  (tab, other) = (open_tab("/?puzzle=2"), open_tab("/?puzzle=2"))
  before = text(tab, ".scores dd")
  expect not is_helped(tab) and tab.is_disabled("Restart")
  show_hint(tab)
  expect is_helped(tab) and is_helped(other) and text(tab, ".scores dd") == before
  tab.reload()
  expect is_helped(tab) and tab.is_enabled("Restart") and tab.is_disabled("Undo")
  tab.click(css("#puzzle-3"))
  expect not is_helped(tab)
  tab.back()
  expect is_helped(tab)
}

test "a preview, the ribbons, the help and the ringed pearl aren't help" {
  tab = open_tab("/")
  click(tab, tip_pearl)
  point(tab, winning_arrow)
  expect tab.count(css(".preview")) == 1 and tab.count(css(".beacon")) == 1
  for label in ["Show ribbons", "How to play", "Close"] { tab.click(label) }
  expect not is_helped(tab)
}

test "only Restart clears the mark, and undoing that brings it back" {
  tab = open_tab("/?puzzle=5")
  send_a_run(tab)
  show_hint(tab)
  for (label, runs, is_marked) in [
    ("Undo", "0", true), ("Redo", "1", true), ("Restart", "0", false), ("Undo", "1", true),
    ("Redo", "0", true), ("Restart", "0", false), ("Undo", "0", true),
  ] {
    tab.click(label)
    expect text(tab, "#runs") == runs and is_helped(tab) == is_marked
  }

  tab.reload()
  expect is_helped(tab)
}

test "undoing the Restart of a game that wasn't helped sets no mark" {
  tab = open_tab("/?puzzle=5")
  send_a_run(tab)
  for label in ["Restart", "Undo", "Redo"] { tab.click(label) }
  expect not is_helped(tab)
}

test "the mark alone doesn't put a wild patch on the list" {
  set_time_limit(120s)
  tab = open_tab("/?puzzle=1234")
  show_hint(tab)
  expect is_helped(tab) and listed(tab).is_empty()
}

test "a Restart in any tab takes the hint away, even in a game with no runs" {
  tabs = [open_tab("/"), open_tab("/")]
  show_hint(tabs[0])
  expect tabs[0].is_visible("Play it")
  tabs[each(0, 1)].click("Restart")
  expect not is_helped(tabs[0]) and tabs[0].count(css(".preview")) == 0

  // Nor does the button show which of a pearl's arrows was the hint.
  click(tabs[0], tip_pearl)
  for _ in 0..6 {
    tabs[0].press_in(css("#board"), "right")
    expect tabs[0].is_visible("Hint")
  }
}

test "another tab's hint leaves Redo and the aim alone" {
  (tab, other) = (open_tab("/?puzzle=5"), open_tab("/?puzzle=5"))
  send_a_run(tab)
  for key in ["ctrl+z", "enter", "enter"] { tab.press(key) }
  show_hint(other)
  expect is_helped(tab) and tab.is_enabled("Redo") and tab.count(css(".is-aimed")) == 1
}

test "a hint doesn't mark a puzzle that's opened just after it was asked for" {
  tab = open_tab("/?puzzle=2")
  tab.click("Hint")
  tab.click(css("#puzzle-3"))
  wait_for_hint()
  expect not is_helped(tab) and tab.count(css(".preview")) == 0
}

test "a mark that a tab didn't hear of outlasts its run, or its Restart and Undo" {
  tab = open_tab("/?puzzle=5")
  send_a_run(tab)
  unheard(tab, other => show_hint(other))
  if each(false, true) {
    for label in ["Restart", "Undo"] { tab.click(label) }
    expect text(tab, "#runs") == "1" and tab.is_enabled("Redo")
  } else {
    send_a_run(tab)
    expect text(tab, "#runs") == "2"
  }

  expect is_helped(tab)
}

test "a tab that missed a run takes it up in place of a hint, and marks nothing" {
  tab = open_tab("/?puzzle=5")
  unheard(tab, other => send_a_run(other))
  show_hint(tab)
  expect text(tab, "#runs") == "1" and not is_helped(tab) and tab.count(css(".preview")) == 0
  expect tab.is_visible("This puzzle was played in another tab. Here's where it was left.")
}

test "a tab that missed a Restart doesn't play its hint into the new game" {
  tab = open_tab("/")
  show_hint(tab)
  unheard(tab, other => other.click("Restart"))
  tab.click("Play it")
  expect text(tab, "#runs") == "0" and not is_helped(tab)
}

test "an Undo of a Restart that gives way to another tab's run doesn't mark that tab's game" {
  tab = open_tab("/?puzzle=5")
  show_hint(tab)
  tab.click("Restart")
  unheard(tab, other => send_a_run(other))
  tab.click("Undo")
  expect text(tab, "#runs") == "1" and not is_helped(tab)
}

test "a mark that couldn't be saved is saved with the next run" {
  tab = open_tab("/?puzzle=5")
  tab.set_storage_full(true)
  show_hint(tab)
  tab.set_storage_full(false)
  tab.click("Play it")
  tab.reload()
  expect text(tab, "#runs") == "1" and is_helped(tab)
}

test "a tab keeps its mark when another, or an older copy of the page, saves without it" {
  tab = open_tab("/?puzzle=5")
  show_hint(tab)
  save_as(tab, each(Form.todays, :older), [(5, unmarked([]))])
  tab.click("Play it")
  tab.reload()
  expect text(tab, "#runs") == "1" and is_helped(tab)
}

test "Best goes by any win, and Unaided only by those that weren't helped" {
  set_time_limit(120s)
  tab = open_tab("/?puzzle=2")
  expect text(tab, "#best, #unaided") == "–|–" and tab.count(css(".medal")) == 0
  send_by_hand(tab, long)
  expect text(tab, "#status") == "A star in 3 runs, 1 over par. Unaided."
  expect tab.count(css("#puzzle-2 .medal")) == 1 and tab.count(css(".medal")) == 1
  tab.click("Restart")
  follow_hints(tab)
  expect text(tab, "#best, #unaided") == "2|3"
  tab.reload()
  expect text(tab, "#best, #unaided") == "2|3"
  tab.click("Restart")
  send_by_hand(tab, short)
  expect text(tab, "#best, #unaided") == "2|2"
}

test "a hint that wasn't played counts after a reload, another puzzle, Undo and Redo" {
  set_time_limit(120s)
  tab = open_tab("/?puzzle=1")
  show_hint(tab)
  tab.reload()
  tab.click(css("#puzzle-2"))
  tab.back()
  send_by_hand(tab, first_win)
  expect text(tab, "#status") == "A star in 1 run, right on par. With help."
  for label in ["Undo", "Redo", "Restart", "Undo"] {
    tab.click(label)
    expect text(tab, "#best, #unaided") == "1|–" and tab.count(css(".medal")) == 0
  }
}

test "a win isn't unaided in a tab that missed its game's hint, even if a Restart followed" {
  set_time_limit(120s)
  tab = open_tab("/?puzzle=1")
  unheard(tab, other => show_hint(other))
  if each(false, true) { unheard(tab, other => other.click("Restart")) }
  send_by_hand(tab, first_win)
  expect text(tab, "#best, #unaided") == "1|–"
}

test "nor is a win that was held, if news of the hint comes before it's saved" {
  set_time_limit(120s)
  tab = open_tab("/?puzzle=1")

  // A key with nothing focused begins a hold.
  tab.press("x")
  for place in [tip_pearl, winning_arrow] { click(tab, place) }
  (news, unaided) = each(
    (SavedGame { is_helped: true }, "–"),
    (SavedGame { restarts: 1 }, "–"),
    (SavedGame {}, "1"),
  )
  save_game(tab, 1, news)
  wait_for_held_saves()
  tab.reload()
  expect text(tab, "#best, #unaided") == "1|{unaided}"
}

test "the hint's key doesn't mark a game that's won" {
  tab = open_tab("/?puzzle=1")
  send_by_hand(tab, first_win)
  tab.press("h")
  wait_for_hint()
  expect text(tab, "#status") == "A star in 1 run, right on par. Unaided."
}

test "a wild patch's entry shows Unaided" {
  set_time_limit(120s)
  route = find_route(Puzzle(1234).patch(), search_width) else panic("no route was found")
  tab = open_tab("/?puzzle=1234")
  send_by_hand(tab, route)
  expect listed(tab) == ["Wild patch 1234 5 runs best 5 unaided 5"]
}

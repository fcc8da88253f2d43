// Saves by older pages, which kept every puzzle under the one key `progress`. Other page tests
// write one only by `save_older`, or as one of the two Forms.
import test_tabs { BrowserTab, css, open_blank_tab, open_tab }
import ./player { is_helped, listed, number_shown, send_a_run, send_by_hand, tells_of_damage, text }
import ./routes { first_win, long, refused, short, two_runs }
import ./rules/run { Move }
import ./saves { SavedGame, save_older, saved_in, unmarked, won_by }

with test_tabs

// Puzzle 2 was won, and puzzle 13 has one run.
const before_marks = `{"last_opened":2,"attempts":[[2,{"moves":[{"tile":0,"index":3},{"tile":3,"index":0}],"fewest_runs":2}],[13,{"moves":[{"tile":0,"index":0}],"fewest_runs":null}]]}`

// Puzzle 2 was won unaided and restarted, and then had a hint.
const before_best_games = `{"last_opened":2,"attempts":[[2,{"moves":[],"fewest_runs":2,"fewest_unaided":2,"is_helped":true,"restarts":1}]]}`

// Puzzle 2 was won, and then puzzle 1 was won and restarted.
const with_best_games = `{"last_opened":1,"attempts":[[2,{"moves":[{"tile":0,"index":3},{"tile":3,"index":0}],"fewest_runs":2,"fewest_unaided":2,"best_game":{"moves":[{"tile":0,"index":3},{"tile":3,"index":0}],"is_helped":false},"is_helped":false,"restarts":0}],[1,{"moves":[],"fewest_runs":1,"fewest_unaided":1,"best_game":{"moves":[{"tile":3,"index":0}],"is_helped":false},"is_helped":false,"restarts":1}]]}`

fn open_older(stored: Str, address: Str) -> BrowserTab {
  tab = open_blank_tab()
  tab.store(:local, "progress", stored)
  tab.visit(address)
  tab
}

test "each older form opens its last puzzle, with all that it holds" {
  set_time_limit(120s)
  (stored, shown, is_marked, has_best_game, wilds) = each(
    (before_marks, "No. 2|2|2|–", true, false, "Wild patch 13 1 run"),
    (before_best_games, "No. 2|0|2|2", true, false, ""),
    (with_best_games, "No. 1|0|1|1", false, true, ""),
  )
  tab = open_older(stored, "/")
  expect text(tab, "#title small, #runs, #best, #unaided") == shown and is_helped(tab) == is_marked
  expect tab.is_enabled("Best game") == has_best_game and listed(tab).join("|") == wilds
  expect not tells_of_damage(tab)
}

test "an old game with runs stays helped once they're undone, and one with none isn't" {
  tab = open_tab("/?puzzle=3")
  save_older(tab, [(3, unmarked([]))])
  expect not is_helped(tab)
  save_older(tab, [(3, unmarked([Move(0, 0)]))])
  expect is_helped(tab)
  tab.click("Undo")
  tab.reload()
  expect text(tab, "#runs") == "0" and is_helped(tab)
}

test "an old save keeps its scores, and has no best game until a win matches its Best" {
  set_time_limit(120s)
  tab = open_tab("/?puzzle=2")
  save_older(tab, [(2, SavedGame { fewest_runs: 2, fewest_unaided: 2, restarts: 1 })])
  tab.reload()
  expect text(tab, "#runs, #best, #unaided") == "0|2|2" and tab.is_disabled("Best game")
  for (moves, is_kept) in [(long, false), (short, true)] {
    send_by_hand(tab, moves)
    tab.click("Restart")
    expect tab.is_enabled("Best game") == is_kept
  }
}

test "an old win outlasts a Restart and a reload, and its text is never changed" {
  tab = open_older(with_best_games, "/?puzzle=2")
  tab.click("Restart")
  tab.reload()
  expect text(tab, "#runs, #best, #unaided") == "0|2|2"
  tab.click("Best game")
  expect text(tab, "#status") == "A star in 2 runs, right on par. Unaided."
  expect tab.stored(:local, "progress") == with_best_games
}

test "an old best game comes back with its own mark" {
  tab = open_tab("/?puzzle=2")
  was_helped = each(false, true)
  save_older(tab, [(2, won_by(long, is_helped: was_helped).restarted())])
  tab.click("Best game")
  expect text(tab, "#runs") == "3" and is_helped(tab) == was_helped
}

test "the runs that an older page saves meanwhile are taken up, even if they weren't heard of" {
  tab = open_tab("/?puzzle={each(1, 5)}")
  save_older(tab, [(5, unmarked(two_runs))], is_heard: false)
  is_open = number_shown(tab) == 5
  if is_open { send_a_run(tab) } else { tab.click(css("#puzzle-5")) }
  expect text(tab, "#runs") == "2" and saved_in(tab).moves(5) == two_runs
  expect tab.is_visible("This puzzle was played in another tab. Here's where it was left.")
    == is_open
  send_a_run(tab)
  expect text(tab, "#runs") == "3"
}

test "old runs that the rules refuse stay saved until their puzzle is played on" {
  tab = open_tab("/?puzzle=1")
  save_older(tab, [(5, unmarked([refused, two_runs[0]], fewest_runs: 9))])
  tab.click(css("#puzzle-5"))
  expect text(tab, "#runs, #best") == "0|9" and saved_in(tab).moves(5).size == 2
  send_a_run(tab)
  expect text(tab, "#runs") == "1" and saved_in(tab).moves(5).size == 1
}

test "an older save that can't be read at all starts afresh, and the page says so once" {
  set_time_limit(120s)
  tab = open_older(with_best_games.first_bytes(with_best_games.size / 2), "/?puzzle=1")
  expect tells_of_damage(tab) and text(tab, "#runs, #best") == "0|–"
  send_by_hand(tab, first_win)
  tab.reload()
  expect text(tab, "#best") == "1" and not tells_of_damage(tab)
  tab.click(css("#puzzle-2"))
  expect text(tab, "#runs, #best") == "0|–" and not is_helped(tab)
}

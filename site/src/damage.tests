// Saves that have been damaged.
import json
import random
import test_tabs { BrowserTab, css, open_blank_tab, open_tab }
import ./player { follow_hints, is_helped, send_by_hand, text }
import ./routes { first_win, short }
import ./rules/run { Move }

with test_tabs

// Puzzle 2 was won, and then puzzle 1 was won and restarted.
const save = `{"last_opened":1,"attempts":[[2,{"moves":[{"tile":0,"index":3},{"tile":3,"index":0}],"fewest_runs":2,"fewest_unaided":2,"best_game":{"moves":[{"tile":0,"index":3},{"tile":3,"index":0}],"is_helped":false},"is_helped":false,"restarts":0}],[1,{"moves":[],"fewest_runs":1,"fewest_unaided":1,"best_game":{"moves":[{"tile":3,"index":0}],"is_helped":false},"is_helped":false,"restarts":1}]]}`

fn open_with(stored: Str, puzzle: Int) -> BrowserTab {
  tab = open_blank_tab()
  tab.store(:local, "progress", stored)
  tab.visit("/?puzzle={puzzle}")
  tab
}

fn tells_of_damage(tab: BrowserTab) -> Bool { tab.has_text(css("body"), "couldn't be read") }

test "a damaged best game costs only itself, and the page says so" {
  set_time_limit(120s)
  tab = open_with(save.replace(`[{"tile":3,"index":0}]`, "[]"), 2)
  expect text(tab, "#runs, #best, #unaided") == "2|2|2" and tab.count(css(".radiance")) == 1
  expect tells_of_damage(tab)
  tab.click(css("#puzzle-1"))
  expect text(tab, "#runs, #best, #unaided") == "0|1|1" and not is_helped(tab)
  expect tab.is_disabled("Best game")
  send_by_hand(tab, first_win)
  tab.click("Restart")
  tab.reload()
  tab.click("Best game")
  expect text(tab, "#status") == "A star in 1 run, right on par. Unaided."
  expect not tells_of_damage(tab)
}

test "a save that can't be read at all starts afresh, and the page says so once" {
  set_time_limit(120s)
  tab = open_with(save.first_bytes(save.size / 2), 1)
  expect tells_of_damage(tab) and text(tab, "#runs, #best") == "0|–"
  send_by_hand(tab, first_win)
  tab.reload()
  expect text(tab, "#best") == "1" and not tells_of_damage(tab)
  tab.click(css("#puzzle-2"))
  expect text(tab, "#runs, #best") == "0|–" and not is_helped(tab)
}

// One puzzle's part of a save, and what the page shows of it.
data Part { head: Text, best_game: Text, tail: Text, shown: Text }

fn won(number: Int, moves: [Move], is_helped: Bool) -> Part {
  (runs, mark) = (json.encode(moves), "\"is_helped\":{is_helped}")
  unaided = if is_helped { "" } else { "\"fewest_unaided\":{moves.size}," }
  Part {
    head: "[{number},\{\"moves\":{runs},\"fewest_runs\":{moves.size},{unaided}\"best_game\":",
    best_game: "\{\"moves\":{runs},{mark}}",
    tail: ",{mark},\"restarts\":0}]",
    shown: "{moves.size}|{moves.size}|{if is_helped { "–" } else { "{moves.size}" }}",
  }
}

fn whole_save(parts: [Part]) -> Text {
  attempts = parts.map(part => part.head + part.best_game + part.tail)
  "\{\"last_opened\":1,\"attempts\":[{attempts.join(",")}]}"
}

fn spoiled(intact: Str, edit rng: random.Rng) -> Text {
  at = rng.below(intact.size)
  "{intact[..at]}{["", "#"][rng.below(2)]}{intact[at + 1..]}"
}

test "wherever a puzzle's save is damaged, the page says so, and nothing else is lost or earned" {
  set_time_limit(120s)
  var rng = random.new(each(0..30))
  var parts = [won(1, first_win, true), won(2, short, false)]
  (hit, place) = (rng.below(2), rng.below(3))
  match place {
    0 => parts[hit].head = spoiled(parts[hit].head, edit rng)
    1 => parts[hit].best_game = spoiled(parts[hit].best_game, edit rng)
    else => parts[hit].tail = spoiled(parts[hit].tail, edit rng)
  }

  tab = open_with(whole_save(parts), 1)
  expect tells_of_damage(tab)
  for i, part in parts {
    tab.click(css("#puzzle-{i + 1}"))
    if i != hit or place == 1 {
      expect text(tab, "#runs, #best, #unaided") == part.shown and is_helped(tab) == (i == 0)
    }

    for key in ["ctrl+z", "ctrl+shift+z"] { tab.press(key) }
    expect text(tab, "#unaided") == "–" or part.shown.ends_with(text(tab, "#unaided"))
  }
}

test "saved runs that can't have been played are told of, and earn no Unaided" {
  // The first is refused by the rules. The second is a win in three that has lost a run.
  moves = json.encode(each([short[0], Move(900, 0)].list(), short))
  attempt = `{"moves":MOVES,"fewest_runs":3,"fewest_unaided":3,"is_helped":false}`
  tab = open_with("\{\"attempts\":[[2,{attempt.replace("MOVES", moves)}]]}", 2)
  expect tells_of_damage(tab) and is_helped(tab)
  for key in ["ctrl+z", "ctrl+shift+z"] { tab.press(key) }
  tab.reload()
  expect text(tab, "#unaided") == "3" and is_helped(tab) and not tells_of_damage(tab)
}

test "damage under a puzzle's own key costs that puzzle alone, and is told once each time" {
  tab = open_tab("/?puzzle=2")
  follow_hints(tab)
  tab.click(css("#puzzle-1"))
  for _ in 0..2 {
    follow_hints(tab)
    tab.store(:local, "progress/1", `{"moves":[{"ti`, is_heard: false)
    tab.reload()
    expect tells_of_damage(tab) and text(tab, "#runs, #best") == "0|–" and is_helped(tab)
    tab.reload()
    expect not tells_of_damage(tab) and tab.count(css("#puzzle-2 .is-lit")) == 3
  }
}

test "a tab that only hears of damage doesn't keep the next one from telling of it" {
  tab = open_tab("/?puzzle=2")
  tab.store(:local, "progress/1", "junk")
  expect tells_of_damage(tab) and tells_of_damage(open_tab("/?puzzle=1"))
}

// Saves that have been damaged. A test that takes a Form tries both today's saves and older ones.
import json
import random
import test_tabs { BrowserTab, css, open_blank_tab, open_tab }
import ../player { follow_hints, is_helped, send_by_hand, tells_of_damage, text }
import ../routes { first_win, short }
import ../rules/run { Move }
import ../saves { Form, SavedGame, older_text, save_as, won_by }
import ./attempt { Win }

with test_tabs

fn open_with(form: Form, games: [(Int, SavedGame)], puzzle: Int) -> BrowserTab {
  tab = open_blank_tab()
  save_as(tab, form, games)
  tab.visit("/?puzzle={puzzle}")
  tab
}

test "a damaged best game costs only itself, and the page says so" {
  set_time_limit(120s)
  best_game = Win { moves: [], is_helped: false }
  damaged = SavedGame { ..won_by(first_win).restarted(), best_game }
  tab = open_with(each(Form.todays, :older), [(2, won_by(short)), (1, damaged)], 2)
  expect text(tab, "#runs, #best, #unaided") == "2|2|2" and tab.count(css(".radiance")) == 1
  expect tells_of_damage(tab)
  tab.click(css("#puzzle-1"))
  expect text(tab, "#runs, #best, #unaided") == "0|1|1" and not is_helped(tab)
  expect tab.is_disabled("Best game")
  send_by_hand(tab, first_win)
  tab.click("Restart")
  tab.reload()
  tab.click("Best game")
  expect text(tab, "#status") == "A star in 1 run, right on par. Unaided."
  expect not tells_of_damage(tab)
}

// One puzzle's part of a save, and what the page shows of it.
data Part { head: Text, best_game: Text, tail: Text, shown: Text }

fn won_part(form: Form, puzzle: Int, moves: List<Move>, is_helped: Bool) -> Part {
  game = won_by(moves, is_helped: is_helped)
  whole = if form == :older { json.encode((puzzle, game)) } else { json.encode(game) }
  best_game = json.encode(game.best_game)
  (head, tail) = whole.cut_text(best_game)
  Part {
    head,
    best_game,
    tail: tail else panic("a win has a best game"),
    shown: "{moves.size}|{moves.size}|{if is_helped { "–" } else { "{moves.size}" }}",
  }
}

// The parts are those of puzzle 1 and on.
fn open_with_parts(form: Form, parts: [Part]) -> BrowserTab {
  texts = parts.map(part => part.head + part.best_game + part.tail)
  tab = open_blank_tab()
  match form {
    :todays => for i, stored in texts { tab.store(:local, "progress/{i + 1}", stored) }
    :older => tab.store(:local, "progress", older_text(texts))
  }

  tab.visit("/?puzzle=1")
  tab
}

fn spoiled(intact: Str, edit rng: random.Rng) -> Text {
  at = rng.below(intact.size)
  "{intact[..at]}{["", "#"][rng.below(2)]}{intact[at + 1..]}"
}

test "wherever a puzzle's save is damaged, the page says so, and nothing else is lost or earned" {
  set_time_limit(120s)
  var rng = random.new(each(0..30))
  form = each(Form.todays, :older)
  var parts = [won_part(form, 1, first_win, true), won_part(form, 2, short, false)]
  (hit, place) = (rng.below(2), rng.below(3))
  match place {
    0 => parts[hit].head = spoiled(parts[hit].head, edit rng)
    1 => parts[hit].best_game = spoiled(parts[hit].best_game, edit rng)
    else => parts[hit].tail = spoiled(parts[hit].tail, edit rng)
  }

  tab = open_with_parts(form, parts)
  expect tells_of_damage(tab)
  for i, part in parts {
    tab.click(css("#puzzle-{i + 1}"))
    if i != hit or place == 1 {
      expect text(tab, "#runs, #best, #unaided") == part.shown and is_helped(tab) == (i == 0)
    }

    for key in ["ctrl+z", "ctrl+shift+z"] { tab.press(key) }
    expect text(tab, "#unaided") == "–" or part.shown.ends_with(text(tab, "#unaided"))
  }
}

test "saved runs that can't have been played are told of, and earn no Unaided" {
  // The first is refused by the rules. The second is a win in three that has lost a run.
  moves = each([short[0], Move(900, 0)].list(), short)
  game = SavedGame { moves, fewest_runs: 3, fewest_unaided: 3 }
  tab = open_with(each(Form.todays, :older), [(2, game)], 2)
  expect tells_of_damage(tab) and is_helped(tab)
  for key in ["ctrl+z", "ctrl+shift+z"] { tab.press(key) }
  tab.reload()
  expect text(tab, "#unaided") == "3" and is_helped(tab) and not tells_of_damage(tab)
}

test "damage under a puzzle's own key costs that puzzle alone, and is told once each time" {
  tab = open_tab("/?puzzle=2")
  follow_hints(tab)
  tab.click(css("#puzzle-1"))
  for _ in 0..2 {
    follow_hints(tab)
    tab.store(:local, "progress/1", `{"moves":[{"ti`, is_heard: false)
    tab.reload()
    expect tells_of_damage(tab) and text(tab, "#runs, #best") == "0|–" and is_helped(tab)
    tab.reload()
    expect not tells_of_damage(tab) and tab.count(css("#puzzle-2 .is-lit")) == 3
  }
}

test "a tab that only hears of damage doesn't keep the next one from telling of it" {
  tab = open_tab("/?puzzle=2")
  tab.store(:local, "progress/1", "junk")
  expect tells_of_damage(tab) and tells_of_damage(open_tab("/?puzzle=1"))
}

test "a best game that has lost its move is told of at one reload, and not at the next" {
  set_time_limit(120s)
  tab = open_tab("/?puzzle=1")
  send_by_hand(tab, first_win)
  tab.click("Restart")
  stored = tab.stored(:local, "progress/1") else panic("nothing was saved")
  tab.store(:local, "progress/1", stored.replace(json.encode(first_win), "[]"), is_heard: false)
  for is_told in [true, false] {
    tab.reload()
    expect tab.is_visible("Some of your saved progress couldn't be read.") == is_told
    expect text(tab, "#runs, #best, #unaided") == "0|1|1" and not is_helped(tab)
    expect tab.is_disabled("Best game")
  }
}

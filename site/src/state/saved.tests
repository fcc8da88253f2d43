import json
import ../routes { game_after, long, other_long, short }

fn save(edit saved: Saved, moves: [Move], is_helped: Bool = false) {
  expect saved.note(2, saved.standing(2), game_after(2, moves), is_helped)
}

fn win(moves: [Move], is_helped: Bool = false) -> Win { Win { moves, is_helped } }

test "the best game is the latest win in the fewest runs" {
  var saved = Saved()
  save(edit saved, long[..2])
  expect saved.best_game(2) is none
  for (moves, best) in [
    (long, long),
    (other_long, other_long),
    (long[..1].list(), other_long),
    (short, short),
    (long, short),
  ] {
    save(edit saved, moves)
    expect saved.best_game(2) == win(best) and saved.fewest_runs(2) == best.size
  }

  expect saved.best_game(1) is none
}

test "a best game keeps the mark that it was won with" {
  var saved = Saved()
  save(edit saved, short, is_helped: true)
  expect saved.restart(2, saved.standing(2)) is :made(_)
  expect saved.best_game(2) == win(short, is_helped: true)
  save(edit saved, short)
  expect saved.note_help(2, saved.standing(2)) and saved.best_game(2) == win(short)
}

test "a win in a tab that's behind is kept, and as helped if it missed a Restart" {
  var saved = Saved()
  save(edit saved, long[..1])
  has_restarted = each(false, true)
  if has_restarted { expect saved.restart(2, saved.standing(2)) is :made(_) }
  expect not saved.note(2, Standing {}, game_after(2, short), false)
  expect saved.best_game(2) == win(short, is_helped: has_restarted)
}

test "an old save has no best game until a win matches its score" {
  var saved = json.decode<Saved>(`{"attempts":[[2,{"fewest_runs":2,"fewest_unaided":2}]]}`)
  save(edit saved, long)
  expect saved.best_game(2) is none and saved.fewest_runs(2) == 2
  save(edit saved, short)
  expect json.decode<Saved>(json.encode(saved)).best_game(2) == win(short)
}

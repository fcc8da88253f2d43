import ../routes { first_win, game_after, long, short }
import ../rules/run { Move }

// Puzzle 2 after these runs.
fn played(moves: [Move], is_helped: Bool = false) -> Saved {
  var progress = Saved()
  expect progress.note(2, Standing {}, game_after(2, moves), is_helped)
  progress
}

// What puzzle 2 becomes in a tab that began with nothing saved, and has won it by `short`.
fn after_merging(stored: Saved, is_held: Bool) -> Attempt {
  var pending = Map<Number, Unsaved>()
  pending[2] = Unsaved { base: Standing {}, is_held }
  progress = merge(stored, played(short), pending)
  expect progress.attempt(1) == stored.attempt(1)
  progress.attempt(2)
}

test "an unsaved win stands if another tab has only played a different puzzle" {
  var stored = Saved()
  expect stored.note(1, Standing {}, game_after(1, first_win), false)
  expect after_merging(stored, each(false, true)) == played(short).attempt(2)
}

test "another tab's game stands, with the better scores and best game of the two" {
  found = after_merging(played(long), each(false, true))
  expect found.moves == long and (found.fewest_runs, found.fewest_unaided) == (2, 2)
  expect found.best_game?.moves == short
}

test "another tab's hint costs a held win its Unaided, and not one that's waiting for room" {
  is_held = each(false, true)
  found = after_merging(played([], is_helped: true), is_held)
  expect found.moves == short and found.fewest_runs == 2 and helped.as_saved(found)
  expect (found.fewest_unaided is none) == is_held and found.best_game?.is_helped == is_held
}

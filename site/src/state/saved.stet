// A player's progress on every puzzle, and the rules for changing it.
import json { Json }
import ../puzzles { Chosen, Number }
import ../rules/game { Game }
import ../rules/run { Move }
import ./attempt { Attempt, Standing, Win }
import ./helped

pub type Restart = refused | made(was_helped: Bool)

pub type Saved {
  pub readonly last_opened: Number = 1,
  pub readonly attempts: Map<Int, Attempt> = Map(),
}
  // A best score is never lost, and never rises.
  claim every method {
    every puzzle: Number {
      if old @fewest_runs(puzzle) is some(best) {
        @fewest_runs(puzzle) is some(now) and now <= best
      }
    }
  }
  // Nor is Unaided lost, and nor does it rise.
  claim every method {
    every puzzle: Number {
      if old @fewest_unaided(puzzle) is some(best) {
        @fewest_unaided(puzzle) is some(now) and now <= best
      }
    }
  }
  // While a game is marked as helped, nothing gives its puzzle a new Unaided.
  claim every method {
    every puzzle: Number {
      if old @is_helped(puzzle) or @is_helped(puzzle) {
        @fewest_unaided(puzzle) == old @fewest_unaided(puzzle)
      }
    }
  }
  // Only a Restart clears the mark of a helped game. Recalling the best game begins with one.
  claim every method except [restart, recall_best] {
    every puzzle: Number {
      if old @is_helped(puzzle) { @is_helped(puzzle) }
    }
  }
  // A best game is never lost or made longer, and only saving a game can replace it.
  claim every method {
    every puzzle: Number {
      if old @best_game(puzzle) is some(best) {
        @best_game(puzzle) is some(now) and now.moves.size <= best.moves.size
      }
    }
  }
  claim every method except [note] {
    every puzzle: Number { @best_game(puzzle) == old @best_game(puzzle) }
  }

pub Saved is Json { is_saved = true }

spec fn differs_only_in(number: Number, after: Saved, before: Saved) -> Bool {
  every other: Int {
    other == number or after.attempts.get(other) == before.attempts.get(other)
  }
}

pub fn Saved.new() -> Saved { Saved {} }

pub fn Saved.of(last_opened: Number, take attempts: Map<Int, Attempt>) -> Saved {
  Saved { last_opened, attempts }
}

pub fn Saved.attempt(self, number: Number) -> Attempt { @attempts.get(number) else Attempt() }
pub fn Saved.moves(self, number: Number) -> List<Move> { @attempts.get(number)?.moves else [] }
pub fn Saved.fewest_runs(self, number: Number) -> Int? { @attempts.get(number)?.fewest_runs }
pub fn Saved.fewest_unaided(self, number: Number) -> Int? { @attempts.get(number)?.fewest_unaided }
pub fn Saved.best_game(self, number: Number) -> Win? { @attempts.get(number)?.best_game }
pub fn Saved.restarts(self, number: Number) -> Int { @attempts.get(number)?.restarts else 0 }

pub fn Saved.standing(self, number: Number) -> Standing { @attempt(number).standing() }

pub fn Saved.is_helped(self, number: Number) -> Bool {
  @attempts.get(number) is some(kept) and helped.as_saved(kept)
}

pub fn Saved.played_wilds(self) -> List<Number> {
  // Every wild patch that has a run or a score can be found again, once, and lowest first.
  claim every number: Number {
    result.has(number)
      == (number > Chosen.all.size
        and (@moves(number).size > 0 or @fewest_runs(number) is not none))
  }

  claim every i in 1..result.size { result[i - 1] < result[i] }

  var played = List<Number>()
  for key, kept in @attempts {
    invariant every found in played { not _rest.has(found) }
    invariant every i in 0..played.size {
      every j in 0..i { played[j] != played[i] }
    }

    if kept.moves.is_empty() and kept.fewest_runs is none { continue }
    if Number.of(key) is some(number) and number > Chosen.all.size { played.push(number) }
  }

  played.sorted()
}

pub fn Saved.note_opened(edit self, number: Number) {
  // Opening a puzzle changes no puzzle's runs or best score.
  claim @last_opened == number and identical(@attempts, old @attempts)

  @last_opened = number
}

// `seen` is what the caller last knew of this puzzle. Returns false if that has changed since, as
// when another tab has played. `is_helped` can set the mark, and can't clear it.
pub fn Saved.note(edit self, number: Number, seen: Standing, game: Game, is_helped: Bool) -> Bool {
  spec best = old @fewest_runs(number)
  spec is_record = game.is_won() and not (best is some(fewest) and fewest <= game.moves.size)
  claim @fewest_runs(number) == if is_record { some(game.moves.size) } else { best }
  claim @last_opened == number

  // If the caller has missed a Restart, that may have cleared a mark on its game.
  spec is_alone =
    not is_helped and not old @is_helped(number) and seen.restarts == old @restarts(number)
  spec unaided = old @fewest_unaided(number)
  spec is_unaided_record =
    game.is_won() and is_alone and not (unaided is some(fewest) and fewest <= game.moves.size)
  claim @fewest_unaided(number) == if is_unaided_record { some(game.moves.size) } else { unaided }

  // The best game is the latest win that matched or beat the best score.
  claim if game.is_won() and not (best is some(fewest) and fewest < game.moves.size) {
    @best_game(number) is some(kept) and kept.moves == game.moves and kept.is_helped == not is_alone
  } else {
    @best_game(number) == old @best_game(number)
  }

  // Nobody replaces runs that they haven't seen.
  claim result == (seen == old @standing(number))
  claim @moves(number) == if result { game.moves } else { old @moves(number) }
  claim @is_helped(number) == (old @is_helped(number) or (result and is_helped))
  claim @restarts(number) == old @restarts(number)

  // Saving one puzzle leaves the others alone.
  claim differs_only_in(number, self, old self)

  @last_opened = number
  is_current = seen == @standing(number)
  edit latest = @attempts.get_or_insert(number, Attempt())
  if is_current {
    latest.note_game(game.moves, is_helped or helped.as_saved(latest))
  }

  if game.is_won() {
    latest.note_win(Win {
      moves: game.moves,
      is_helped: is_helped or helped.when_won(seen, latest),
    })
  }

  is_current
}

// Returns false, and marks nothing, unless the saved game is the one in `seen`.
pub fn Saved.note_help(edit self, number: Number, seen: Standing) -> Bool {
  claim result == (seen == old @standing(number))
  claim if result { @is_helped(number) } else { identical(self, old self) }

  // The mark changes no run or score, and no other puzzle.
  claim @standing(number) == old @standing(number)
  claim @fewest_runs(number) == old @fewest_runs(number)
  claim @fewest_unaided(number) == old @fewest_unaided(number)
  claim differs_only_in(number, self, old self)

  if seen != @standing(number) { return false }
  @attempts.get_or_insert(number, Attempt()).mark()
  true
}

// It's refused unless the saved game is the one in `seen`.
pub fn Saved.restart(edit self, number: Number, seen: Standing) -> Restart {
  claim (result is :made(_)) == (seen == old @standing(number))
  claim match result {
    :refused => identical(self, old self)
    :made(was_helped) => was_helped == old @is_helped(number)
      and not @is_helped(number)
      and @moves(number).is_empty()
      and @restarts(number) == seen.restarts + 1
      and @last_opened == number
  }

  // It changes no score, and no other puzzle.
  claim @fewest_runs(number) == old @fewest_runs(number)
  claim @fewest_unaided(number) == old @fewest_unaided(number)
  claim differs_only_in(number, self, old self)

  if seen != @standing(number) { return :refused }
  @last_opened = number
  was_helped = @is_helped(number)
  @attempts.get_or_insert(number, Attempt()).restart()
  :made(was_helped)
}

// Restarts, and puts the best game in place with its own mark. It's refused when a Restart would
// be, or if there's no best game that wins from `start`, as when storage has been damaged.
pub fn Saved.recall_best(edit self, number: Number, seen: Standing, start: Game) -> Restart {
  spec kept = old @best_game(number)
  claim (result is :made(_))
    == (seen == old @standing(number) and kept is some(best) and start.is_won_by_all(best.moves))
  claim match result {
    :refused => identical(self, old self)
    :made(was_helped) => was_helped == old @is_helped(number)
      and kept == Win { moves: @moves(number), is_helped: @is_helped(number) }
      and @restarts(number) == seen.restarts + 1
      and @last_opened == number
  }

  // It leaves Best runs on the board, and never shows an unaided win that wasn't earned.
  claim if result is :made(_) {
    @fewest_runs(number) == @moves(number).size
      and (@is_helped(number) or old @fewest_unaided(number) == @moves(number).size)
  }

  // It changes no score, and no other puzzle.
  claim @fewest_runs(number) == old @fewest_runs(number)
  claim @fewest_unaided(number) == old @fewest_unaided(number)
  claim differs_only_in(number, self, old self)

  best = @best_game(number) else return :refused
  if not start.is_won_by_all(best.moves) { return :refused }
  :made(was_helped) = @restart(number, seen) else return :refused
  @attempts.get_or_insert(number, Attempt()).note_game(best.moves, best.is_helped)
  :made(was_helped)
}

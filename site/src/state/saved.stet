// What the browser keeps between visits. A game is kept as its moves and replayed by the rules, so
// that nothing in storage can put a broken patch on the table.
import json { Json }
import ../puzzles { Chosen, Number }
import ../rules/game { Game }
import ../rules/run { Move }

// A win keeps its mark, so that bringing it back can't pass it off as unaided.
pub data Win { moves: List<Move>, is_helped: Bool }

pub type Attempt {
  moves: List<Move> = [],
  fewest_runs: Int? = none,
  fewest_unaided: Int? = none,

  // An older save may have a best score without this.
  best_game: Win? = none,

  // This is none in a save from before help was marked.
  pub readonly is_helped: Bool? = none,
  restarts: Int = 0,
}
  // Unaided is never below the best score.
  claim if @fewest_unaided is some(unaided) { @fewest_runs is some(best) and best <= unaided }
  // A best game has exactly Best runs, and is unmarked only if an unaided win was that short.
  claim if @best_game is some(best) {
    @fewest_runs == best.moves.size and (best.is_helped or @fewest_unaided == best.moves.size)
  }

// Nobody knows how an old game's runs were found.
fn Attempt.counts_as_helped(self) -> Bool { @is_helped else (not @moves.is_empty()) }

// Nor does anybody know whether a game was helped once damage has taken its mark.
pub fn Attempt.lost() -> Attempt { Attempt { is_helped: true } }

pub fn Attempt.helped_unless_known(self) -> Attempt {
  Attempt { ..self, is_helped: @is_helped else true }
}

// No puzzle begins as a star.
pub fn Attempt.has_possible_scores(self) -> Bool { (@fewest_runs else 1) >= 1 }

pub fn Attempt.standing(self) -> Standing { Standing { moves: @moves, restarts: @restarts } }

fn Attempt.note_win(edit self, take win: Win) {
  runs = win.moves.size
  if not win.is_helped { @fewest_unaided = min(runs, @fewest_unaided else runs) }
  if runs <= (@fewest_runs else runs) {
    @fewest_runs = runs
    @best_game = win
  }
}

// This game, with the better scores of the two. They share a mark unless a Restart parts them.
pub fn Attempt.joined(self, other: Attempt) -> Attempt {
  claim result.standing() == @standing()
  claim result.counts_as_helped()
    == (@counts_as_helped() or (other.counts_as_helped() and other.restarts == @restarts))

  // Neither loses a score, and none is made up.
  claim every side in [self, other] {
    (if side.fewest_runs is some(best) { result.fewest_runs is some(now) and now <= best })
      and (if side.fewest_unaided is some(best) {
        result.fewest_unaided is some(now) and now <= best
      })
      and (if side.best_game is some(best) and result.fewest_runs == best.moves.size {
        result.best_game is not none
      })
  }

  claim result.fewest_runs == @fewest_runs or result.fewest_runs == other.fewest_runs
  claim result.fewest_unaided == @fewest_unaided or result.fewest_unaided == other.fewest_unaided

  fewest_runs = fewer(@fewest_runs, other.fewest_runs)
  shares_mark = other.counts_as_helped() and other.restarts == @restarts
  Attempt {
    ..self,
    fewest_runs,
    fewest_unaided: fewer(@fewest_unaided, other.fewest_unaided),
    best_game: @best_game_in(fewest_runs) else other.best_game_in(fewest_runs),
    is_helped: @counts_as_helped() or shares_mark,
  }
}

// Takes back a new Unaided that was noted on top of `base`, if `latest` shows that a hint or a
// Restart had been missed by then.
pub fn Attempt.unless_helped(self, base: Standing, latest: Attempt) -> Attempt {
  claim result.standing() == @standing() and result.fewest_runs == @fewest_runs
  claim if latest.counts_as_helped() or latest.restarts != base.restarts {
    result.joined(latest).fewest_unaided == latest.fewest_unaided
  } else {
    result == self
  }

  has_missed = latest.counts_as_helped() or latest.restarts != base.restarts
  if not has_missed or @fewest_unaided == latest.fewest_unaided { return self }
  best_game = @best_game.map(best => Win { ..best, is_helped: true })
  Attempt { ..copy self, fewest_unaided: none, best_game }
}

fn Attempt.best_game_in(self, runs: Int?) -> Win? {
  if @fewest_runs == runs { @best_game } else { none }
}

fn fewer(first: Int?, second: Int?) -> Int? {
  runs = first else return second
  min(runs, second else runs)
}

// How far a puzzle has got. A Restart may leave the moves as they were, so it's counted too.
pub data Standing { moves: List<Move> = [], restarts: Int = 0 }

pub type Restart = refused | made(was_helped: Bool)

pub type Saved {
  pub readonly last_opened: Number = 1,
  pub readonly attempts: Map<Int, Attempt> = Map(),
}
  // A best score is never lost, and never rises.
  claim every method {
    every puzzle: Number {
      if old @fewest_runs(puzzle) is some(best) {
        @fewest_runs(puzzle) is some(now) and now <= best
      }
    }
  }
  // Nor is Unaided lost, and nor does it rise.
  claim every method {
    every puzzle: Number {
      if old @fewest_unaided(puzzle) is some(best) {
        @fewest_unaided(puzzle) is some(now) and now <= best
      }
    }
  }
  // While a game is marked as helped, nothing gives its puzzle a new Unaided.
  claim every method {
    every puzzle: Number {
      if old @is_helped(puzzle) or @is_helped(puzzle) {
        @fewest_unaided(puzzle) == old @fewest_unaided(puzzle)
      }
    }
  }
  // Only a Restart clears the mark of a helped game. Recalling the best game begins with one.
  claim every method except [restart, recall_best] {
    every puzzle: Number {
      if old @is_helped(puzzle) { @is_helped(puzzle) }
    }
  }
  // A best game is never lost or made longer, and only saving a game can replace it.
  claim every method {
    every puzzle: Number {
      if old @best_game(puzzle) is some(best) {
        @best_game(puzzle) is some(now) and now.moves.size <= best.moves.size
      }
    }
  }
  claim every method except [note] {
    every puzzle: Number { @best_game(puzzle) == old @best_game(puzzle) }
  }

pub Win is Json
pub Attempt is Json { is_saved = true }
pub Saved is Json { is_saved = true }

pub fn Saved.new() -> Saved { Saved {} }

pub fn Saved.of(last_opened: Number, take attempts: Map<Int, Attempt>) -> Saved {
  Saved { last_opened, attempts }
}

pub fn Saved.attempt(self, number: Number) -> Attempt { @attempts.get(number) else Attempt {} }
pub fn Saved.moves(self, number: Number) -> List<Move> { @attempts.get(number)?.moves else [] }
pub fn Saved.fewest_runs(self, number: Number) -> Int? { @attempts.get(number)?.fewest_runs }
pub fn Saved.fewest_unaided(self, number: Number) -> Int? { @attempts.get(number)?.fewest_unaided }
pub fn Saved.best_game(self, number: Number) -> Win? { @attempts.get(number)?.best_game }
pub fn Saved.restarts(self, number: Number) -> Int { @attempts.get(number)?.restarts else 0 }

pub fn Saved.standing(self, number: Number) -> Standing { @attempt(number).standing() }

pub fn Saved.is_helped(self, number: Number) -> Bool {
  @attempts.get(number)?.counts_as_helped() else false
}

pub fn Saved.played_wilds(self) -> List<Number> {
  // Every wild patch that has a run or a score can be found again, once, and lowest first.
  claim every number: Number {
    result.has(number)
      == (number > Chosen.all.size
        and (@moves(number).size > 0 or @fewest_runs(number) is not none))
  }

  claim every i in 1..result.size { result[i - 1] < result[i] }

  var played = List<Number>()
  for key, attempt in @attempts {
    invariant every found in played { not _rest.has(found) }
    invariant every i in 0..played.size {
      every j in 0..i { played[j] != played[i] }
    }

    if attempt.moves.is_empty() and attempt.fewest_runs is none { continue }
    if Number.of(key) is some(number) and number > Chosen.all.size { played.push(number) }
  }

  played.sorted()
}

pub fn Saved.note_opened(edit self, number: Number) {
  // Opening a puzzle changes no puzzle's runs or best score.
  claim @last_opened == number and identical(@attempts, old @attempts)

  @last_opened = number
}

// `seen` is what the caller last knew of this puzzle. Returns false if that has changed since, as
// when another tab has played. `is_helped` can set the mark, and can't clear it.
pub fn Saved.note(edit self, number: Number, seen: Standing, game: Game, is_helped: Bool) -> Bool {
  spec best = old @fewest_runs(number)
  spec is_record = game.is_won() and not (best is some(fewest) and fewest <= game.moves.size)
  claim @fewest_runs(number) == if is_record { some(game.moves.size) } else { best }
  claim @last_opened == number

  // If the caller has missed a Restart, that may have cleared a mark on its game.
  spec is_alone =
    not is_helped and not old @is_helped(number) and seen.restarts == old @restarts(number)
  spec unaided = old @fewest_unaided(number)
  spec is_unaided_record =
    game.is_won() and is_alone and not (unaided is some(fewest) and fewest <= game.moves.size)
  claim @fewest_unaided(number) == if is_unaided_record { some(game.moves.size) } else { unaided }

  // The best game is the latest win that matched or beat the best score.
  claim if game.is_won() and not (best is some(fewest) and fewest < game.moves.size) {
    @best_game(number) is some(kept) and kept.moves == game.moves and kept.is_helped == not is_alone
  } else {
    @best_game(number) == old @best_game(number)
  }

  // Nobody replaces runs that they haven't seen.
  claim result == (seen == old @standing(number))
  claim @moves(number) == if result { game.moves } else { old @moves(number) }
  claim @is_helped(number) == (old @is_helped(number) or (result and is_helped))
  claim @restarts(number) == old @restarts(number)

  // Saving one puzzle leaves the others alone.
  claim every other: Int {
    other == number or @attempts.get(other) == old @attempts.get(other)
  }

  @last_opened = number
  is_current = seen == @standing(number)
  edit latest = @attempts.get_or_insert(number, Attempt {})
  had_help = is_helped or latest.counts_as_helped()
  if is_current {
    latest.is_helped = had_help
    latest.moves = game.moves
  }

  if game.is_won() {
    latest.note_win(Win {
      moves: game.moves,
      is_helped: had_help or seen.restarts != latest.restarts,
    })
  }

  is_current
}

// Returns false, and marks nothing, unless the saved game is the one in `seen`.
pub fn Saved.note_help(edit self, number: Number, seen: Standing) -> Bool {
  claim result == (seen == old @standing(number))
  claim if result { @is_helped(number) } else { identical(self, old self) }

  // The mark changes no run or score, and no other puzzle.
  claim @standing(number) == old @standing(number)
  claim @fewest_runs(number) == old @fewest_runs(number)
  claim @fewest_unaided(number) == old @fewest_unaided(number)
  claim every other: Int {
    other == number or @attempts.get(other) == old @attempts.get(other)
  }

  if seen != @standing(number) { return false }
  @attempts.get_or_insert(number, Attempt {}).is_helped = true
  true
}

// It's refused unless the saved game is the one in `seen`.
pub fn Saved.restart(edit self, number: Number, seen: Standing) -> Restart {
  claim (result is :made(_)) == (seen == old @standing(number))
  claim match result {
    :refused => identical(self, old self)
    :made(was_helped) => was_helped == old @is_helped(number)
      and not @is_helped(number)
      and @moves(number).is_empty()
      and @restarts(number) == seen.restarts + 1
      and @last_opened == number
  }

  // It changes no score, and no other puzzle.
  claim @fewest_runs(number) == old @fewest_runs(number)
  claim @fewest_unaided(number) == old @fewest_unaided(number)
  claim every other: Int {
    other == number or @attempts.get(other) == old @attempts.get(other)
  }

  if seen != @standing(number) { return :refused }
  @last_opened = number
  was_helped = @is_helped(number)
  edit latest = @attempts.get_or_insert(number, Attempt {})
  latest.moves = []
  latest.is_helped = false
  latest.restarts += 1
  :made(was_helped)
}

// Restarts, and puts the best game in place with its own mark. It's refused when a Restart would
// be, or if there's no best game that wins from `start`, as when storage has been damaged.
pub fn Saved.recall_best(edit self, number: Number, seen: Standing, start: Game) -> Restart {
  spec kept = old @best_game(number)
  claim (result is :made(_))
    == (seen == old @standing(number) and kept is some(best) and start.is_won_by_all(best.moves))
  claim match result {
    :refused => identical(self, old self)
    :made(was_helped) => was_helped == old @is_helped(number)
      and kept == Win { moves: @moves(number), is_helped: @is_helped(number) }
      and @restarts(number) == seen.restarts + 1
      and @last_opened == number
  }

  // It leaves Best runs on the board, and never shows an unaided win that wasn't earned.
  claim if result is :made(_) {
    @fewest_runs(number) == @moves(number).size
      and (@is_helped(number) or old @fewest_unaided(number) == @moves(number).size)
  }

  // It changes no score, and no other puzzle.
  claim @fewest_runs(number) == old @fewest_runs(number)
  claim @fewest_unaided(number) == old @fewest_unaided(number)
  claim every other: Int {
    other == number or @attempts.get(other) == old @attempts.get(other)
  }

  best = @best_game(number) else return :refused
  if not start.is_won_by_all(best.moves) { return :refused }
  :made(was_helped) = @restart(number, seen) else return :refused
  edit latest = @attempts.get_or_insert(number, Attempt {})
  latest.moves = best.moves
  latest.is_helped = best.is_helped
  :made(was_helped)
}

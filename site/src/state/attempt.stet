// What the browser keeps of one puzzle. A game is kept as its moves and replayed by the rules, so
// that nothing in storage can put a broken patch on the table.
import json { Json }
import ../rules/run { Move }
import ./helped

// A win keeps its mark, so that bringing it back can't pass it off as unaided.
pub data Win { moves: List<Move>, is_helped: Bool }

// How far a puzzle has got. A Restart may leave the moves as they were, so it's counted too.
pub data Standing { moves: List<Move> = [], restarts: Int = 0 }

pub type Attempt {
  pub readonly moves: List<Move> = [],
  pub readonly fewest_runs: Int? = none,
  pub readonly fewest_unaided: Int? = none,

  // An older save may have a best score without this.
  pub readonly best_game: Win? = none,

  // This is none in a save from before help was marked, so ask `helped.as_saved`.
  pub readonly is_helped: Bool? = none,
  pub readonly restarts: Int = 0,
}
  // Unaided is never below the best score.
  claim if @fewest_unaided is some(unaided) { @fewest_runs is some(best) and best <= unaided }
  // A best game has exactly Best runs, and is unmarked only if an unaided win was that short.
  claim if @best_game is some(best) {
    @fewest_runs == best.moves.size and (best.is_helped or @fewest_unaided == best.moves.size)
  }

pub Win is Json
pub Attempt is Json { is_saved = true }

pub fn Attempt.new() -> Attempt { Attempt {} }

// This is for what could be read of a damaged save, even if that was nothing.
pub fn Attempt.salvaged(self) -> Attempt {
  Attempt { ..self, is_helped: helped.after_damage(self) }
}

// No puzzle begins as a star.
pub fn Attempt.has_possible_scores(self) -> Bool { (@fewest_runs else 1) >= 1 }

pub fn Attempt.standing(self) -> Standing { Standing { moves: @moves, restarts: @restarts } }

pub fn Attempt.note_game(edit self, take moves: List<Move>, is_helped: Bool) {
  @moves = moves
  @is_helped = is_helped
}

pub fn Attempt.mark(edit self) { @is_helped = true }

pub fn Attempt.restart(edit self) {
  @note_game([], false)
  @restarts += 1
}

pub fn Attempt.note_win(edit self, take win: Win) {
  runs = win.moves.size
  if not win.is_helped { @fewest_unaided = min(runs, @fewest_unaided else runs) }
  if runs <= (@fewest_runs else runs) {
    @fewest_runs = runs
    @best_game = win
  }
}

// This game, with the better scores of the two. They share a mark unless a Restart parts them.
pub fn Attempt.joined(self, other: Attempt) -> Attempt {
  claim result.standing() == @standing()
  claim helped.as_saved(result)
    == (helped.as_saved(self) or (helped.as_saved(other) and other.restarts == @restarts))

  // Neither loses a score, and none is made up.
  claim every side in [self, other] {
    (if side.fewest_runs is some(best) { result.fewest_runs is some(now) and now <= best })
      and (if side.fewest_unaided is some(best) {
        result.fewest_unaided is some(now) and now <= best
      })
      and (if side.best_game is some(best) and result.fewest_runs == best.moves.size {
        result.best_game is not none
      })
  }

  claim result.fewest_runs == @fewest_runs or result.fewest_runs == other.fewest_runs
  claim result.fewest_unaided == @fewest_unaided or result.fewest_unaided == other.fewest_unaided

  fewest_runs = fewer(@fewest_runs, other.fewest_runs)
  Attempt {
    ..self,
    fewest_runs,
    fewest_unaided: fewer(@fewest_unaided, other.fewest_unaided),
    best_game: @best_game_in(fewest_runs) else other.best_game_in(fewest_runs),
    is_helped: helped.when_joined(self, other),
  }
}

// The same game and Best, as if every win had been helped.
pub fn Attempt.without_unaided(self) -> Attempt {
  claim result.standing() == @standing() and result.fewest_runs == @fewest_runs
  claim result.fewest_unaided is none

  best_game = @best_game.map(best => Win { ..best, is_helped: true })
  Attempt { ..copy self, fewest_unaided: none, best_game }
}

fn Attempt.best_game_in(self, runs: Int?) -> Win? {
  if @fewest_runs == runs { @best_game } else { none }
}

fn fewer(first: Int?, second: Int?) -> Int? {
  runs = first else return second
  min(runs, second else runs)
}

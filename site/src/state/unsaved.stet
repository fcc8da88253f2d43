// Changes that storage doesn't have yet, and what becomes of them when another tab has saved.
import ../puzzles { Number }
import ./attempt { Attempt, Standing }
import ./helped
import ./saved { Saved }

// What a tab keeps about a puzzle until it has written it.
pub data Unsaved {
  // The stored game that the change was made to.
  base: Standing,

  // Whether its first change or a win was made in the hold that's still on, and so perhaps in
  // ignorance of another tab's hint.
  is_held: Bool,

  // The first change and each win bring one warning, if they can't be written.
  needs_warning: Bool = true,
}

// Puts a tab's unsaved puzzles on top of what's stored now.
pub fn merge(stored: Saved, ours: Saved, unsaved: Map<Number, Unsaved>) -> Saved {
  claim result.last_opened == stored.last_opened
  claim every number: Number {
    result.attempt(number) == match unsaved.get(number) {
      some(change) => change.merged(ours.attempt(number), stored.attempt(number))
      none => stored.attempt(number)
    }
  }

  var attempts = copy stored.attempts
  for number, change in unsaved {
    invariant every puzzle: Number {
      attempts.get(puzzle)
        == if unsaved.get(puzzle) is some(done) and not _rest.has(puzzle) {
          some(done.merged(ours.attempt(puzzle), stored.attempt(puzzle)))
        } else {
          stored.attempts.get(puzzle)
        }
    }

    attempts[number] = change.merged(ours.attempt(number), stored.attempt(number))
  }

  Saved.of(stored.last_opened, attempts)
}

fn Unsaved.merged(self, ours: Attempt, theirs: Attempt) -> Attempt {
  // If another tab has played the puzzle, its game stands. Otherwise this tab's does.
  claim result.standing()
    == if theirs.standing() == @base { ours.standing() } else { theirs.standing() }

  // The better scores are kept, but a held win that had missed a hint or a Restart isn't unaided.
  spec had_missed = @is_held and (helped.as_saved(theirs) or theirs.restarts != @base.restarts)
  claim result.fewest_runs == better(ours.fewest_runs, theirs.fewest_runs)
  claim result.fewest_unaided
    == if had_missed {
      theirs.fewest_unaided
    } else {
      better(ours.fewest_unaided, theirs.fewest_unaided)
    }

  // Neither copy loses its mark except to a Restart, or its best game except to one that's as
  // short.
  claim every side in [ours, theirs] {
    (if helped.as_saved(side) and side.restarts == result.restarts { helped.as_saved(result) })
      and (if side.best_game is some(best) and result.fewest_runs == best.moves.size {
        result.best_game is not none
      })
  }

  // No mark is made up, on the game or on its best game, unless something was missed.
  claim if helped.as_saved(result) { helped.as_saved(ours) or helped.as_saved(theirs) }
  claim if not had_missed and result.best_game is some(best) {
    ours.best_game == best or theirs.best_game == best
  }

  is_in_doubt =
    @is_held and helped.when_won(@base, theirs) and ours.fewest_unaided != theirs.fewest_unaided
  kept = if is_in_doubt { ours.without_unaided() } else { ours }
  if theirs.standing() == @base { kept.joined(theirs) } else { theirs.joined(kept) }
}

spec fn better(one: Int?, other: Int?) -> Int? {
  match (one, other) {
    (some(first), some(second)) => min(first, second)
    (some(_), none) => one
    (none, _) => other
  }
}

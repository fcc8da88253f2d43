// What the browser keeps between visits. A game is kept as its moves and replayed by the rules, so
// that nothing in storage can put a broken patch on the table.
import json { Json }
import ../puzzles { Chosen, Number }
import ../rules/game { Game }
import ../rules/run { Move }

data Attempt { moves: List<Move> = [], fewest_runs: Int? = none }

pub type Saved { pub readonly last_opened: Number = 1, attempts: Map<Int, Attempt> = Map() }
  // A best score is never lost, and never rises.
  claim every method {
    every puzzle: Number {
      if old @fewest_runs(puzzle) is some(best) {
        @fewest_runs(puzzle) is some(now) and now <= best
      }
    }
  }

Attempt is Json
pub Saved is Json

pub fn Saved.new() -> Saved { Saved {} }

pub fn Saved.moves(self, number: Number) -> List<Move> { @attempts.get(number)?.moves else [] }
pub fn Saved.fewest_runs(self, number: Number) -> Int? { @attempts.get(number)?.fewest_runs }

pub fn Saved.played_wilds(self) -> List<Number> {
  // Every wild patch that has a run or a score can be found again, once, and lowest first.
  claim every number: Number {
    result.has(number)
      == (number > Chosen.all.size
        and (@moves(number).size > 0 or @fewest_runs(number) is not none))
  }

  claim every i in 1..result.size { result[i - 1] < result[i] }

  var played = List<Number>()
  for key, attempt in @attempts {
    invariant every found in played { not _rest.has(found) }
    invariant every i in 0..played.size {
      every j in 0..i { played[j] != played[i] }
    }

    if attempt.moves.is_empty() and attempt.fewest_runs is none { continue }
    if Number.of(key) is some(number) and number > Chosen.all.size { played.push(number) }
  }

  played.sorted()
}

pub fn Saved.note_opened(edit self, number: Number) {
  // Opening a puzzle changes no puzzle's runs or best score.
  claim @last_opened == number and identical(@attempts, old @attempts)

  @last_opened = number
}

// `seen` is what the caller last knew of this puzzle's saved moves. Returns false if they've
// changed since, as when another tab has played.
pub fn Saved.note(edit self, number: Number, seen: [Move], game: Game) -> Bool {
  spec best = old @fewest_runs(number)
  spec is_record = game.is_won() and not (best is some(fewest) and fewest <= game.moves.size)
  claim @fewest_runs(number) == if is_record { some(game.moves.size) } else { best }
  claim @last_opened == number

  // Nobody replaces runs that they haven't seen.
  claim result == (seen == old @moves(number))
  claim @moves(number) == if result { game.moves } else { old @moves(number) }

  // Saving one puzzle leaves the others alone.
  claim every other: Int {
    other == number or @attempts.get(other) == old @attempts.get(other)
  }

  @last_opened = number
  edit latest = @attempts.get_or_insert(number, Attempt {})
  is_current = seen == latest.moves
  if is_current { latest.moves = game.moves }
  runs = game.moves.size
  if game.is_won() { latest.fewest_runs = min(runs, latest.fewest_runs else runs) }
  is_current
}

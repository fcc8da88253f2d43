// What the browser keeps between visits. A game is kept as its moves and replayed by the rules, so
// that nothing in storage can put a broken patch on the table.
import json { Json }
import storage
import ../puzzles { Number }
import ../rules/game { Game }
import ../rules/run { Move }

data Attempt { moves: List<Move> = [], fewest_runs: Int? = none }
data Saved { last_opened: Number = 1, attempts: Map<Int, Attempt> = Map() }

Attempt is Json
Saved is Json

live saved = storage.slot("progress", Saved {})

pub fn last_opened() -> Number { @saved.value.last_opened }
pub fn moves(number: Number) -> List<Move> { attempt(number).moves }
pub fn fewest_runs(number: Number) -> Int? { attempt(number).fewest_runs }

fn attempt(number: Number) -> Attempt { @saved.value.attempts.get(number) else Attempt {} }

pub fn save(number: Number, game: Game) { @saved.change(it => it.note(number, game)) }

fn Saved.note(edit self, number: Number, game: Game) {
  @last_opened = number
  edit latest = @attempts.get_or_insert(number, Attempt {})
  latest.moves = game.moves
  runs = game.moves.size
  if game.is_won() { latest.fewest_runs = min(runs, latest.fewest_runs else runs) }
}

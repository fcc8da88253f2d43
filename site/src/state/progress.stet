// The player's progress, in the browser's storage.
import storage
import ../puzzles { Number }
import ../rules/game { Game }
import ../rules/run { Move }
import ./saved { Saved }

live slot = storage.slot("progress", Saved())

pub fn last_opened() -> Number { @slot.value.last_opened }
pub fn moves(number: Number) -> List<Move> { @slot.value.moves(number) }
pub fn fewest_runs(number: Number) -> Int? { @slot.value.fewest_runs(number) }

pub fn save(number: Number, game: Game) { @slot.change(it => it.note(number, game)) }

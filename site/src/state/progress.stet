// The player's progress, in the browser's storage.
import storage
import ../puzzles { Number }
import ../rules/game { Game }
import ../rules/run { Move }
import ./play
import ./saved { Saved }

live slot = storage.slot("progress", Saved(), on.outside_change: play.catch_up())

pub live played_wilds = @slot.value.played_wilds()

pub fn last_opened() -> Number { @slot.value.last_opened }
pub fn moves(number: Number) -> List<Move> { @slot.value.moves(number) }
pub fn fewest_runs(number: Number) -> Int? { @slot.value.fewest_runs(number) }

pub fn save_opened(number: Number) { @slot.change(it => it.note_opened(number)) }

// Returns false, and keeps the saved moves, unless they're the ones in `seen`.
pub fn save(number: Number, seen: [Move], game: Game) -> Bool {
  @slot.change(it => it.note(number, seen, game))
}

// The player's progress, in the browser's storage.
import storage
import ../puzzles { Number }
import ../rules/game { Game }
import ../rules/run { Move }
import ./play
import ./saved { Restart, Saved, Standing, Win }

live slot = storage.slot("progress", Saved(), on.outside_change: play.catch_up())

pub live played_wilds = @slot.value.played_wilds()

pub fn last_opened() -> Number { @slot.value.last_opened }
pub fn moves(number: Number) -> List<Move> { @slot.value.moves(number) }
pub fn standing(number: Number) -> Standing { @slot.value.standing(number) }
pub fn is_helped(number: Number) -> Bool { @slot.value.is_helped(number) }
pub fn fewest_runs(number: Number) -> Int? { @slot.value.fewest_runs(number) }
pub fn fewest_unaided(number: Number) -> Int? { @slot.value.fewest_unaided(number) }
pub fn best_game(number: Number) -> Win? { @slot.value.best_game(number) }

pub fn save_opened(number: Number) { @slot.change(it => it.note_opened(number)) }

// Each of these is refused, and keeps the saved game, unless that's the one in `seen`.
pub fn save(number: Number, seen: Standing, game: Game, was_helped: Bool) -> Bool {
  @slot.change(it => it.note(number, seen, game, was_helped))
}

pub fn save_help(number: Number, seen: Standing) -> Bool {
  @slot.change(it => it.note_help(number, seen))
}

pub fn save_restart(number: Number, seen: Standing) -> Restart {
  @slot.change(it => it.restart(number, seen))
}

pub fn save_recall(number: Number, seen: Standing, start: Game) -> Restart {
  @slot.change(it => it.recall_best(number, seen, start))
}

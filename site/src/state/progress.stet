// The player's progress as this tab has it. Each change is made to what's stored, and then written.
import storage
import widgets/toasts
import ../puzzles { Number }
import ../rules/game { Game }
import ../rules/run { Move }
import ./attempt { Attempt, Standing, Win }
import ./busy
import ./damage
import ./local_storage
import ./play
import ./saved { Restart, Saved }
import ./storage_keys { key_prefix }
import ./unsaved { Unsaved, merge }

// What's stored, with this tab's unsaved changes.
var current = Saved()

// The puzzles that have such changes.
var pending = Map<Number, Unsaved>()

live other_tabs = storage.watch(key_prefix, on.outside_change: follow_others())

pub live played_wilds = @current.played_wilds()

pub fn attempt(number: Number) -> Attempt { @current.attempt(number) }
pub fn moves(number: Number) -> List<Move> { @current.moves(number) }
pub fn standing(number: Number) -> Standing { @current.standing(number) }
pub fn is_helped(number: Number) -> Bool { @current.is_helped(number) }
pub fn fewest_runs(number: Number) -> Int? { @current.fewest_runs(number) }
pub fn fewest_unaided(number: Number) -> Int? { @current.fewest_unaided(number) }
pub fn best_game(number: Number) -> Win? { @current.best_game(number) }

pub fn read_last_opened() -> Number {
  read_again()
  @current.last_opened
}

pub fn save_opened(number: Number) {
  read_again()
  @current.note_opened(number)
  write_changes()
}

// Each of these is refused, and keeps the saved game, unless that's the one in `seen`.
pub fn save(number: Number, seen: Standing, game: Game, was_helped: Bool) -> Bool {
  change(number, it => it.note(number, seen, game, was_helped), is_win: game.is_won())
}

pub fn save_help(number: Number, seen: Standing) -> Bool {
  change(number, it => it.note_help(number, seen))
}

pub fn save_restart(number: Number, seen: Standing) -> Restart {
  change(number, it => it.restart(number, seen))
}

pub fn save_recall(number: Number, seen: Standing, start: Game) -> Restart {
  change(number, it => it.recall_best(number, seen, start))
}

fn change<R: Owned>(number: Number, make: pure fn(edit Saved) -> R, is_win: Bool = false) -> R {
  read_again()
  before = copy @current.attempt(number)
  answer = make(edit @current)
  if is_win or (@current.attempt(number) != before and not @pending.has(number)) {
    base = @pending.get(number)?.base else before.standing()
    @pending[number] = Unsaved { base, is_held: busy.is_holding }
  }

  write_changes()
  answer
}

// Takes in what other tabs have saved.
fn read_again() {
  stored = local_storage.read_if_changed() else return
  @current = merge(stored, @current, @pending)
  for number, edit entry in @pending { entry.base = stored.standing(number) }
}

// Only the puzzles wait for a hold to end, since nothing else can erase another tab's play.
fn write_changes() {
  damage.write_copies()
  _ = local_storage.write_opened(@current.last_opened)
  if not busy.is_holding { write_pending() }
}

fn write_pending() {
  for number, entry in copy @pending {
    if local_storage.write_attempt(number, @current.attempt(number)) {
      _ = @pending.swap_remove(number)
    } else if entry.needs_warning {
      @pending[number] = Unsaved { ..entry, needs_warning: false }
      warn()
    }
  }

  if @pending.is_empty() { warn.stop() }
}

// A new warning takes the last one's place.
action warn() {
  restart if running

  warning = "Your changes couldn't be saved on this device."
  while await toasts.show_with_button(warning, "Try again", kind: :error, duration: 0s) {
    write_again()
  }
}

pub fn end_hold() {
  for _, edit entry in @pending { entry.is_held = false }
  write_again()
}

fn write_again() {
  follow_others()
  write_changes()
}

fn follow_others() {
  busy.extend_hold()
  read_again()
  play.follow_saved_game(had_unsaved: @pending.has(play.puzzle.number))
}

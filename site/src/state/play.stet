// The puzzle that's open, and the game on it.
import router
import extra/undo
import widgets/toasts
import ../picture/ripple { ripple_of }
import ../puzzles { Number, Puzzle, last_number }
import ../rules/game { Game }
import ../rules/run { Move }
import ./aim
import ./attempt { Standing }
import ./busy
import ./damage
import ./guide
import ./helped
import ./motion
import ./progress

// A step keeps the mark, so that undoing a Restart brings it back.
pub data Step { game: Game, is_helped: Bool }

pub var puzzle = Puzzle(1)
pub var game = Game(Puzzle(1).patch())
pub var history = undo.History<Step>.new()

// The open puzzle's saved game, as this tab last read or wrote it.
var seen = Standing {}

var evidence = helped.Evidence {}

pub live tiles = @game.patch.tiles
pub live runs = @game.moves.size
pub live is_won = @game.is_won()
pub live is_helped = helped.on_board(@evidence, progress.is_helped(@puzzle.number))
pub live can_start_over = @runs > 0 or @is_helped

pub live can_recall_best =
  progress.best_game(@puzzle.number) is some(best) and best.moves != @game.moves

pub live is_first_run = @puzzle.number == 1 and @runs == 0
pub live shows_star = @is_won and not motion.is_moving

// Half the picture's width in tile edges, which leaves room for arrows beyond the border.
pub live extent = @puzzle.radius + 1.5

live linked_number = number_in_address()

fn number_in_address() -> Number? { Number.of(try router.query("puzzle")?.to_int()) }

task open_first {
  load(@linked_number else progress.read_last_opened())
  router.replace("?puzzle={@puzzle.number}")
}

// From then on the board follows the address, whether a button, Back or Forward has changed it.
task follow_address {
  restart on @linked_number

  if @linked_number is some(number) and number != @puzzle.number { load(number) }
}

pub fn open(number: Number) {
  if number != @puzzle.number { router.step("?puzzle={number}") }
}

fn load(number: Number) {
  start = busy.now()
  @puzzle = Puzzle(number)
  busy.hold_if_busy_since(start)
  forget_help()

  // This save also reads what other tabs have played, so it comes first.
  progress.save_opened(number)
  resume()
}

// Takes the puzzle up where it was left, with its runs ready to undo.
fn resume() {
  @history.clear()
  replay_saved()
  check_for_damage()
}

// Puts the saved game on the board at once, and adds a step for each of its runs.
fn replay_saved() {
  settle()
  latest = progress.standing(@puzzle.number)
  if latest.restarts != @seen.restarts { forget_help() }
  @seen = latest
  @game = Game(@puzzle.patch())
  for move in latest.moves {
    if not record(move) { break }
  }
}

fn check_for_damage() {
  if helped.replay_shows_damage(progress.attempt(@puzzle.number), @game, @evidence) {
    @evidence.has_found_damage = true
    damage.tell()
  }
}

// Each puzzle has one game, so a tab follows what the others play.
pub fn follow_saved_game(had_unsaved: Bool) {
  if progress.standing(@puzzle.number) == @seen { return }
  if had_unsaved { give_way() } else { resume() }
}

pub fn open_next() { open(@puzzle.number % last_number + 1) }

pub fn send(move: Move) {
  ripple = ripple_of(@game.patch, move) else return
  if record(move) and after_change() { motion.show(ripple) }
}

fn record(move: Move) -> Bool {
  before = @game
  if not @game.play(move) { return false }
  @history.record(Step { game: before, is_helped: @is_helped })
  true
}

pub fn undo_run() {
  var step = Step { game: @game, is_helped: @is_helped }
  if @history.undo(edit step) { return_to(step) }
}

pub fn redo_run() {
  var step = Step { game: @game, is_helped: @is_helped }
  if @history.redo(edit step) { return_to(step) }
}

fn return_to(step: Step) {
  @game = step.game
  after_change(was_helped: step.is_helped)
}

// Starting over is a step too, so that it can be undone.
pub fn start_over() {
  if not @can_start_over { return }
  :made(was_helped) = progress.save_restart(@puzzle.number, @seen) else return give_way()
  @history.record(step_left(was_helped))
  @game = Game(@puzzle.patch())
  @seen = progress.standing(@puzzle.number)
  forget_help()
  settle()
}

// This is a Restart and the best game's runs in one save, so no tab sees it half done.
pub fn recall_best() {
  if not @can_recall_best { return }
  :made(was_helped) = progress.save_recall(@puzzle.number, @seen, Game(@puzzle.patch())) else {
    if progress.standing(@puzzle.number) != @seen { return give_way() }
    toasts.show("Your best game couldn't be read from this browser's storage.")
    return
  }

  left = step_left(was_helped)
  if @runs > 0 or left.is_helped { @history.record(left) }
  replay_saved()
}

// The game that a Restart leaves. Its saved mark has just been cleared, so that's passed in.
fn step_left(was_saved_as_helped: Bool) -> Step {
  Step { game: @game, is_helped: helped.on_board(@evidence, was_saved_as_helped) }
}

// Marks the game as helped. No help may be shown unless this returns true.
pub fn mark_helped() -> Bool {
  if progress.save_help(@puzzle.number, @seen) {
    @evidence.has_shown_help = true
    return true
  }

  give_way()
  false
}

// A different game is on the board now.
fn forget_help() {
  @evidence = helped.Evidence {}
  guide.switch_off()
}

// Saves the game, and returns false if it had to give way instead.
fn after_change(was_helped: Bool = false) -> ignorable Bool {
  settle()
  if progress.save(@puzzle.number, @seen, @game, was_helped or @is_helped) {
    @seen.moves = @game.moves
    return true
  }

  give_way()
  false
}

// This tab has missed another's runs or Restart, and takes those up in place of its own change.
fn give_way() {
  resume()
  toasts.show("This puzzle was played in another tab. Here's where it was left.")
}

fn settle() {
  aim.clear()
  motion.stop()
}

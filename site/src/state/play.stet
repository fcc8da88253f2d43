// The puzzle that's open, and the game on it.
import router
import extra/undo
import widgets/toasts
import ../picture/ripple { ripple_of }
import ../puzzles { Number, Puzzle, last_number }
import ../rules/game { Game }
import ../rules/run { Move }
import ./aim
import ./motion
import ./progress

pub var puzzle = Puzzle(1)
pub var game = Game(Puzzle(1).patch())
pub var history = undo.History<Game>.new()

// The open puzzle's saved moves, as this tab last read or wrote them.
var seen_moves: List<Move> = []

pub live tiles = @game.patch.tiles
pub live runs = @game.moves.size
pub live is_won = @game.is_won()
pub live is_first_run = @puzzle.number == 1 and @runs == 0
pub live shows_star = @is_won and not motion.is_moving

// Half the picture's width in tile edges, which leaves room for arrows beyond the border.
pub live extent = @puzzle.radius + 1.5

live linked_number = number_in_address()

fn number_in_address() -> Number? { Number.of(try router.query("puzzle")?.to_int()) }

task open_first {
  load(@linked_number else progress.last_opened())
  router.replace("?puzzle={@puzzle.number}")
}

// From then on the board follows the address, whether a button, Back or Forward has changed it.
task follow_address {
  restart on @linked_number

  if @linked_number is some(number) and number != @puzzle.number { load(number) }
}

pub fn open(number: Number) {
  if number != @puzzle.number { router.step("?puzzle={number}") }
}

fn load(number: Number) {
  @puzzle = Puzzle(number)

  // This save also reads what other tabs have played, so it comes first.
  progress.save_opened(number)
  resume()
}

// Takes the puzzle up where it was left, with its runs ready to undo.
fn resume() {
  settle()
  @seen_moves = progress.moves(@puzzle.number)
  @game = Game(@puzzle.patch())
  @history.clear()
  for move in copy @seen_moves {
    if not record(move) { break }
  }
}

// Each puzzle has one game, so a tab follows what the others play.
pub fn catch_up() {
  if progress.moves(@puzzle.number) != @seen_moves { resume() }
}

pub fn open_next() { open(@puzzle.number % last_number + 1) }

pub fn send(move: Move) {
  ripple = ripple_of(@game.patch, move) else return
  if record(move) and after_change() { motion.show(ripple) }
}

fn record(move: Move) -> Bool {
  before = @game
  if not @game.play(move) { return false }
  @history.record(before)
  true
}

pub fn undo_run() {
  if @history.undo(edit @game) { after_change() }
}

pub fn redo_run() {
  if @history.redo(edit @game) { after_change() }
}

// Starting over is a step too, so that it can be undone.
pub fn start_over() {
  if @runs == 0 { return }
  @history.record(@game)
  @game = Game(@puzzle.patch())
  after_change()
}

// Saves the game. If this tab had missed another's runs, it takes those up instead and returns
// false.
fn after_change() -> ignorable Bool {
  settle()
  if progress.save(@puzzle.number, @seen_moves, @game) {
    @seen_moves = @game.moves
    return true
  }

  resume()
  toasts.show("This puzzle was played in another tab. Here's where it was left.")
  false
}

fn settle() {
  aim.clear()
  motion.stop()
}

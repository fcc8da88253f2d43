// The puzzle that's open, and the game on it.
import extra/undo
import ../picture/ripple { ripple_of }
import ../puzzles { Puzzle }
import ../rules/game { Game }
import ../rules/run { Move }
import ./aim
import ./motion

pub var puzzle = Puzzle(1)
pub var game = Game(Puzzle(1).patch())
pub var history = undo.History<Game>.new()

pub live tiles = @game.patch.tiles
pub live runs = @game.moves.size
pub live is_won = @game.is_won()
pub live shows_star = @is_won and not motion.is_moving

// Half the picture's width in tile edges, which leaves room for arrows beyond the border.
pub live extent = @puzzle.radius + 1.5

pub fn send(move: Move) {
  before = @game
  ripple = ripple_of(before.patch, move) else return
  if not @game.play(move) { return }
  @history.record(before)
  after_change()
  motion.show(ripple)
}

pub fn undo_run() {
  if @history.undo(edit @game) { after_change() }
}

pub fn redo_run() {
  if @history.redo(edit @game) { after_change() }
}

// Starting over is a step too, so that it can be undone.
pub fn start_over() {
  if @runs == 0 { return }
  @history.record(@game)
  @game = Game(@puzzle.patch())
  after_change()
}

fn after_change() {
  aim.clear()
  motion.stop()
}

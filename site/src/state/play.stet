// The puzzle that's open, and the game on it.
import ../picture/ripple { ripple_of }
import ../puzzles { Puzzle }
import ../rules/game { Game }
import ../rules/run { Move }
import ./aim
import ./motion

pub var puzzle = Puzzle(1)
pub var game = Game(Puzzle(1).patch())

pub live tiles = @game.patch.tiles
pub live runs = @game.moves.size
pub live is_won = @game.is_won()

// Half the picture's width in tile edges, which leaves room for arrows beyond the border.
pub live extent = @puzzle.radius + 1.5

pub fn send(move: Move) {
  ripple = ripple_of(@game.patch, move) else return
  if not @game.play(move) { return }
  aim.clear()
  motion.show(ripple)
}

// Runs that several tests play. A move is its tile and then its index, as it's saved.
import ./puzzles { Number, Puzzle }
import ./rules/game { Game }
import ./rules/run { Move }

// This wins puzzle 1.
pub const first_win: List<Move> = [Move(3, 0)]

// Three ways to win puzzle 2.
pub const short: List<Move> = [Move(0, 3), Move(3, 0)]
pub const long: List<Move> = [Move(7, 0), Move(0, 3), Move(3, 0)]
pub const other_long: List<Move> = [Move(0, 3), Move(7, 0), Move(3, 0)]

// In puzzle 3, these leave the star one run away, and upside down.
pub const nearly_upside_down: List<Move> = [
  Move(42, 3), Move(49, 2), Move(13, 0), Move(13, 0), Move(43, 0), Move(52, 3), Move(20, 0),
]

pub const upside_down_ending = Move(52, 0)

// These can be sent in puzzle 5, and don't win it.
pub const two_runs: List<Move> = [Move(29, 1), Move(45, 3)]

// No puzzle has this tile.
pub const refused = Move(900, 1)

pub fn game_after(number: Number, moves: [Move]) -> Game {
  var game = Game(Puzzle(number).patch())
  for move in moves { expect game.play(move) }
  game
}

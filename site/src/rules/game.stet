// One attempt at a puzzle.
import ./hexagon { is_inside_a_hexagon }
import ./patch { Patch }
import ./run { Move, Run, is_run, send }
import ./seams { is_rearranged }
import ./star { is_star, tips_meet }
import ./thread { has_thread, is_threaded }
import ./tile { Tile }

pub type Game { pub readonly patch: Patch, pub readonly moves: List<Move> }
  // Whatever is played, there are five gold diamonds and a thread to draw between them.
  claim is_threaded(@patch.tiles)

pub fn Game.new(patch: Patch) -> Game {
  require has_thread(patch)
  claim result.patch == patch and result.moves.is_empty()

  Game { patch, moves: [] }
}

pub fn Game.is_won(self) -> Bool {
  // Nothing but the star ends a game or earns a score, and the star always does.
  claim result == (tips_meet(@patch.tiles, 0) or tips_meet(@patch.tiles, 2))

  is_star(@patch.tiles)
}

// Returns false if the move starts in no hexagon, or the game is over.
pub fn Game.play(edit self, move: Move) -> Bool {
  // A run counts once however long it is, and a refused move costs nothing.
  claim if result { @moves == old @moves + [move] } else { identical(self, old self) }
  claim result == (not old @is_won() and is_inside_a_hexagon(old @patch.tiles, move))
  claim if result {
    any run: Run { is_run(old @patch.tiles, move, run, @patch.tiles) }
  }

  claim is_rearranged(@patch.tiles, old @patch.tiles)

  if @is_won() or send(edit @patch, move) is none { return false }
  @moves.push(move)
  true
}

pub fn Game.is_won_by(self, move: Move) -> Bool {
  claim if result { move.tile < @patch.tiles.size }
  claim if @is_won() or not is_inside_a_hexagon(@patch.tiles, move) {
    not result
  } else {
    any run: Run {
      any after: List<Tile> {
        is_run(@patch.tiles, move, run, after) and result == is_star(after)
      }
    }
  }

  var trial = copy self
  trial.play(move) and trial.is_won()
}

// Whether each of these moves is accepted in turn, and the last of them makes the star.
pub fn Game.is_won_by_all(self, moves: [Move]) -> Bool {
  var trial = copy self
  for move in moves {
    if not trial.play(move) { return false }
  }

  trial.is_won()
}

// Par earns three stars, and up to half as many runs again earns two.
pub fn rating(runs: Int, par: Int) -> Int {
  if runs <= par { 3 } else if runs <= par + par.ceil_div(2) { 2 } else { 1 }
}

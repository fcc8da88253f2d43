// Which run to hint.
import ../puzzles { Number, Puzzle, search_width }
import ../rules/game { Game }
import ../rules/neighbors { sides }
import ../rules/run { Move }
import ../solver/search { find_route }

// A way to the star from the position that `played` leads to. It's kept while the player follows
// it, since a fresh search at each step could change its mind for ever.
pub type Plan { puzzle: Number, played: List<Move>, route: List<Move> }

fn plan_for(puzzle: Puzzle, game: Game) -> Plan? {
  // A search from midway can find a longer way, so a player who's on par's route stays on it.
  if game.moves.size < puzzle.par and find_route(puzzle.patch(), search_width) is some(route) {
    if route.starts_with(game.moves) { return Plan { puzzle: puzzle.number, played: [], route } }
  }

  Plan {
    puzzle: puzzle.number,
    played: game.moves,
    route: try find_route(game.patch, search_width),
  }
}

// Returns none unless the game is on the plan's route.
pub fn Plan.next_move(self, puzzle: Puzzle, game: Game) -> Move? {
  if @puzzle != puzzle.number or not game.moves.starts_with(@played) { return none }
  followed = game.moves[@played.size..]
  if @route.starts_with(followed) { @route.get(followed.size) } else { none }
}

// Makes a new plan if it needs one.
pub fn choose_hint(edit plan: Plan?, puzzle: Puzzle, game: Game) -> Move? {
  // A player who's one run from a star is shown a run that makes it, whatever was planned.
  claim every move: Move {
    if game.is_won_by(move) { result is some(hint) and game.is_won_by(hint) }
  }

  // The search aims only for the upright star, and may pass over a win.
  if winning_move(game) is some(win) { return win }
  if plan?.next_move(puzzle, game) is none { plan = plan_for(puzzle, game) }
  plan?.next_move(puzzle, game)
}

fn winning_move(game: Game) -> Move? {
  claim match result {
    some(win) => game.is_won_by(win)
    none => every move: Move { not game.is_won_by(move) }
  }

  moves = sides(game.patch.tiles)
  prove every move: Move {
    if game.is_won_by(move) { moves.get(move.tile * 4 + move.index) == move }
  }

  moves.first_where(move => game.is_won_by(move))
}

// Hints, from wherever the player has got to.
import widgets/toasts
import ../puzzles { Number, search_width }
import ../rules/run { Move }
import ../solver/search { find_route }
import ./aim
import ./play

// A whole route from a puzzle's start. It's kept while the player follows it, since a fresh search
// at each step could change its mind for ever.
data Plan { puzzle: Number, moves: List<Move> }

var plan: Plan? = none

live next_move = planned_move()
pub live is_shown = @next_move is not none and aim.aimed?.move == @next_move

fn planned_move() -> Move? {
  known = try @plan
  move = try known.moves.get(play.runs)
  if known.puzzle == play.puzzle.number and known.moves[..play.runs] == play.game.moves {
    move
  } else {
    none
  }
}

// The first call aims the next run, and the second sends it.
pub action ask() {
  skip if running

  // This goes by what the button said when it was pressed, and not by what a search finds later.
  if @is_shown {
    return play.send(@next_move else panic("a hint that's shown has a move"))
  }

  if @next_move is none {
    // The page gets a moment to show that it's busy.
    await sleep(50ms)
    if play.is_won { return }
    route = find_route(play.game.patch, search_width) else return admit_defeat()
    @plan = Plan { puzzle: play.puzzle.number, moves: play.game.moves + route }
  }

  aim.pin(@next_move else panic("the plan starts from this position"))
}

fn admit_defeat() {
  toasts.show("No way to the star was found from here. Try undoing a few runs.")
}

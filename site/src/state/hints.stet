// Hints, from wherever the player has got to.
import widgets/toasts
import ../rules/game { Game }
import ../rules/run { Move }
import ./aim
import ./busy
import ./plan { Plan, choose_hint }
import ./play
import ./presses

// A hint holds only in the game that it was chosen for.
data Hint { game: Game, move: Move }

var kept_plan: Plan? = none
var hint: Hint? = none

// A hint from before a Restart mustn't give itself away in a game that isn't helped.
pub live is_shown =
  play.is_helped and @hint is some(hint) and aim.aimed?.move == hint.move and hint.game == play.game

// The first call aims the next run, and the second sends it.
pub action ask() {
  skip if running

  // This goes by what the button said when it was pressed, and not by what a search finds later.
  if @is_shown {
    return play.send(@hint?.move else panic("a hint that's shown has a move"))
  }

  // Before a search, the page gets a moment to show that it's busy.
  asked_on = play.puzzle.number
  if @kept_plan?.next_move(play.puzzle, play.game) is none { await sleep(50ms) }

  // If another puzzle was opened meanwhile, its game mustn't be marked for this.
  if play.is_won or play.puzzle.number != asked_on { return }
  (game, start) = (copy play.game, busy.now())
  found = choose_hint(edit @kept_plan, play.puzzle, game)
  busy.hold_if_busy_since(start)
  move = found else return admit_defeat()

  // The mark is saved before the hint is shown. The game may change while that waits.
  await until not busy.is_holding
  if play.game == game and play.puzzle.number == asked_on and play.mark_helped() { show(move) }
}

fn show(move: Move) {
  @hint = Hint { game: play.game, move }
  aim.pin(move)
  presses.wait_for_hint_to_be_drawn()
}

fn admit_defeat() {
  toasts.show("No way to the star was found from here. Try undoing a few runs.")
}

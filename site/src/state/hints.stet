// Hints, from wherever the player has got to.
import widgets/toasts
import ../rules/game { Game }
import ../rules/run { Move }
import ./aim
import ./busy
import ./plan { Plan, choose_hint }
import ./play

// A hint holds only in the game that it was chosen for.
data Hint { game: Game, move: Move }

var kept_plan: Plan? = none
var hint: Hint? = none

// When the hint had reached the screen, on the clock of an event's time stamp.
var drawn_at: F64? = none

// A hint from before a Restart mustn't give itself away in a game that isn't helped.
pub live is_shown =
  play.is_helped and @hint is some(hint) and aim.aimed?.move == hint.move and hint.game == play.game

// Whether a press that began then came too soon for the player to have seen the hint.
pub fn was_unseen(pressed_at: F64) -> Bool {
  @is_shown and not (@drawn_at is some(drawn) and drawn <= pressed_at)
}

// The first call aims the next run, and the second sends it.
pub action ask(pressed_at: F64) {
  skip if running

  // This goes by what the button said when it was pressed, and not by what a search finds later.
  if was_unseen(pressed_at) { return }
  if @is_shown {
    return play.send(@hint?.move else panic("a hint that's shown has a move"))
  }

  // Before a search, the page gets a moment to show that it's busy.
  asked_on = play.puzzle.number
  if @kept_plan?.next_move(play.puzzle, play.game) is none { await sleep(50ms) }

  // If another puzzle was opened meanwhile, its game mustn't be marked for this.
  if play.is_won or play.puzzle.number != asked_on { return }
  (game, start) = (copy play.game, busy.now())
  found = choose_hint(edit @kept_plan, play.puzzle, game)
  busy.hold_if_busy_since(start)
  move = found else return admit_defeat()

  // The mark is saved before the hint is shown. The game may change while that waits.
  await until not busy.is_holding
  if play.game == game and play.puzzle.number == asked_on and play.mark_helped() { show(move) }
}

fn show(move: Move) {
  @hint = Hint { game: play.game, move }
  aim.pin(move)
  note_drawing()
}

// A frame is painted after its callbacks have run, so this waits for the one that follows.
action note_drawing() {
  restart if running

  @drawn_at = none
  for _ in 0..2 { _ = await Window.next_frame() }
  @drawn_at = busy.now()
}

fn admit_defeat() {
  toasts.show("No way to the star was found from here. Try undoing a few runs.")
}

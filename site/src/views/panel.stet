// The score, the advice and the buttons beside the board.
import icons { Icon }
import ../rules/game { rating }
import ../rules/thread { beads }
import ../state/aim
import ../state/guide
import ../state/hints
import ../state/motion
import ../state/play
import ../state/presses
import ../state/progress

pub view Scores() {
  <dl class="scores">
    <div><dt>"Runs"</dt><dd id="runs">"{play.runs}"</dd></div>
    <div><dt>"Par"</dt><dd id="par">"{play.puzzle.par}"</dd></div>
    <div><dt>"Best"</dt><dd id="best">{score(progress.fewest_runs(play.puzzle.number))}</dd></div>
    <div>
      <dt>"Unaided"</dt>
      <dd id="unaided">{score(progress.fewest_unaided(play.puzzle.number))}</dd>
    </div>
    <div><dt>"Beads"</dt><dd id="beads">"{beads(motion.tiles).size}"</dd></div>
  </dl>
}

fn score(runs: Int?) -> Text { runs.map(count => "{count}") else "–" }

pub view Status() {
  <div class="advice" class.is-won={play.shows_star}>
    if play.shows_star { <Stars count={rating(play.runs, play.puzzle.par)}/> }
    <p id="status" role="status">{advice()}</p>
    if play.shows_star {
      <button id="next" class="primary" autofocus on.click={go_on()}>
        "Next puzzle"<Icon name={icons.arrow_right}/>
      </button>
    }
  </div>
}

fn go_on() {
  play.open_next()
  Window.focus("board")
}

fn advice() -> Text {
  if play.shows_star {
    credit = if play.is_helped { "With help." } else { "Unaided." }
    return "{verdict(play.runs, play.puzzle.par)} {credit}"
  }

  if aim.preview is some(ripple) { return ripple.summary(guide.is_on) }
  if aim.chosen is not none {
    return "Now pick an arrow. Its number is how many flips will run along that ribbon."
  }

  if guide.is_on and not play.is_won and guide.lit.is_empty() {
    return "Knots remain, but no pearl is lit. Another run must open one up."
  }

  if play.is_first_run {
    return "One gold diamond has strayed from the star. Press the ringed pearl, where three tiles form a hexagon."
  }

  if not guide.lit.is_empty() {
    return "Flipping a lit pearl's hexagon undoes a knot. Aim a run to see how many are left."
  }

  if play.runs > 0 {
    return "Draw the thread tight. Each bead on it is a tile that keeps two gold diamonds apart."
  }

  "Bring the five gold diamonds into the dotted star. Press a white pearl to start a run of flips there."
}

fn verdict(runs: Int, par: Int) -> Text {
  standing = if runs == par {
    "right on"
  } else if runs < par {
    "{par - runs} under"
  } else {
    "{runs - par} over"
  }

  "A star in {runs.with_noun("run", "runs")}, {standing} par."
}

pub view Stars(count: Int) {
  <span class="stars" role="img" aria-label="{count} of 3 stars">
    for star in 0..3 {
      <span class.is-lit={star < count}><Icon name={icons.star}/></span>
    }
  </span>
}

pub view Controls() {
  <div class="controls">
    <button disabled={not play.history.can_undo()} on.click={play.undo_run()}>
      <Icon name={icons.undo_2}/>"Undo"
    </button>
    <button disabled={not play.history.can_redo()} on.click={play.redo_run()}>
      <Icon name={icons.redo_2}/>"Redo"
    </button>
    <button disabled={not play.can_start_over} on.click={play.start_over()}>
      <Icon name={icons.rotate_ccw}/>"Restart"
    </button>
    <button disabled={not play.can_recall_best} on.click={play.recall_best()}>
      <Icon name={icons.trophy}/>"Best game"
    </button>
    <HintButton/>
    <button aria-pressed={guide.is_on} disabled={not guide.can_switch} on.click={guide.toggle()}>
      <Icon name={icons.sparkle}/>"Guide"
    </button>
  </div>
}

view HintButton() {
  <button
    disabled={play.is_won}
    aria-busy={hints.ask.running}
    on.pointerdown={presses.hint_button_pointer_down(event)}
    on.keydown={presses.hint_button_key_down(event)}
    on.click={presses.hint_button_click(event.time_stamp)}
  >
    if hints.is_shown {
      <Icon name={icons.play}/>"Play it"
    } else {
      <Icon name={icons.lightbulb}/>"Hint"
    }
  </button>
}

pub view Aid() {
  <div class="aid">
    <p id="mark" aria-live="polite">
      if play.is_helped {
        <b>"Helped"</b>" until you restart."
      } else {
        "Hint and Guide mark a game as helped."
      }
    </p>
    if guide.knots is some(knots) {
      <dl><dt>"Knots"</dt><dd id="knots">"{knots}"</dd></dl>
    }
  </div>
}

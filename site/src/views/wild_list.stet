// The wild patches that have been played. Laying one takes a search, so an entry shows only what's
// saved, and not its par or its stars.
import ../puzzles { Number }
import ../state/play
import ../state/progress

pub view WildList() {
  <ul id="wild-patches" aria-label="Your wild patches">
    for number in progress.played_wilds row_height 40 { <li><Entry number={number}/></li> }
  </ul>
}

view Entry(number: Number) {
  <button
    id="puzzle-{number}"
    aria-current={play.puzzle.number == number}
    on.click={play.open(number)}
  >
    <span>"Wild patch " <b>"{number}"</b></span>
    <small>{progress.moves(number).size.with_noun("run", "runs")}</small>
    <div class="records">
      if progress.fewest_runs(number) is some(best) { <small>"best {best}"</small> }
      if progress.fewest_unaided(number) is some(runs) { <small>"unaided {runs}"</small> }
    </div>
  </button>
}

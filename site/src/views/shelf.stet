// The puzzles to choose from, with the stars earned on each.
import icons { Icon }
import ../puzzles { Chosen, Number, last_number }
import ../rules/game { rating }
import ../state/play
import ../state/progress
import ./panel { Stars }
import ./wild_list { WildList }

pub view Shelf() {
  <nav aria-label="Puzzles">
    for i, chosen in Chosen.all key i { <Choice number={i + 1} chosen={chosen}/> }
    <button class="wild" on.click={open_wild()}>
      <Icon name={icons.dices}/>"Lay a wild patch"
    </button>
  </nav>
  if not progress.played_wilds.is_empty() { <WildList/> }
}

view Choice(number: Number, chosen: Chosen) {
  live stars = progress.fewest_runs(number).map(runs => rating(runs, chosen.par)) else 0
  live has_badge = progress.fewest_unaided(number) is not none

  <button
    id="puzzle-{number}"
    class="choice"
    aria-label="{number}. {chosen.title}, {@stars} of 3 stars{if @has_badge { ", won unaided" } else { "" }}"
    aria-current={play.puzzle.number == number}
    data-tip="{chosen.title}, par {chosen.par}"
    on.click={play.open(number)}
  >
    <b>"{number}"</b>
    <Stars count={@stars}/>
    if @has_badge { <span class="medal"><Icon name={icons.award}/></span> }
  </button>
}

fn open_wild() {
  play.open(last_number - Random.below(last_number - Chosen.all.size))
}

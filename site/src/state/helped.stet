// When a game counts as helped. Showing a hint or the guide marks it, and only a Restart clears the
// mark, which comes back with the game on an Undo or as the best game. Wherever nobody can know
// whether there was help, the rules here say that there was.
import ../rules/game { Game }
import ./attempt { Attempt, Standing }

// A save from before there were marks doesn't say how its runs were found.
pub fn as_saved(saved: Attempt) -> Bool { saved.is_helped else (not saved.moves.is_empty()) }

// If a damaged save has no mark, the damage may have taken it.
pub fn after_damage(salvaged: Attempt) -> Bool { salvaged.is_helped else true }

// Two copies of a puzzle share a mark, unless a Restart parts them.
pub fn when_joined(kept: Attempt, other: Attempt) -> Bool {
  as_saved(kept) or (as_saved(other) and other.restarts == kept.restarts)
}

// This is for a win by a tab that last saw `seen`. A Restart that it missed may have cleared a
// mark.
pub fn when_won(seen: Standing, latest: Attempt) -> Bool {
  as_saved(latest) or latest.restarts != seen.restarts
}

// What a tab knows of the game on its board, whatever storage says. An older page may save over a
// mark, and damage to the runs isn't saved as one until the game is played on.
pub data Evidence { has_shown_help: Bool = false, has_found_damage: Bool = false }

pub fn on_board(evidence: Evidence, is_saved_as_helped: Bool) -> Bool {
  is_saved_as_helped or evidence.has_shown_help or evidence.has_found_damage
}

// Only damage leaves runs that the rules refuse, or an unaided win that's better than Unaided.
pub fn replay_shows_damage(saved: Attempt, replayed: Game, evidence: Evidence) -> Bool {
  if replayed.moves != saved.moves { return true }
  is_scored = saved.fewest_unaided is some(fewest) and fewest <= replayed.moves.size
  replayed.is_won() and not on_board(evidence, as_saved(saved)) and not is_scored
}

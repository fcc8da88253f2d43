import json
import ../routes { first_win }
import ../saves { SavedGame, older_text, unmarked, won_by }

fn read(texts: [(Str, Str)]) -> Saved {
  stored = read_stored(Map.of(texts, ((key, text)) => (Text(key), Text(text))))
  expect stored.damaged_keys.is_empty()
  stored.saved
}

test "an older save is read whole, until a puzzle's own key has its game" {
  parts = [(1, won_by(first_win, is_helped: true)), (2, unmarked([], fewest_runs: 4))]
  older = older_text(parts.map(part => json.encode(part)), last_opened: 7)
  expect read([(older_key, older)]) == read_older_save(older).found

  own = json.encode(SavedGame { fewest_runs: 3, fewest_unaided: 3, restarts: 1 })
  saved = read([(older_key, older), (key_of(1), own), (opened_key, "1")])
  expect saved.last_opened == 1 and saved.moves(1).is_empty() and not saved.is_helped(1)
  expect (saved.fewest_runs(1), saved.fewest_unaided(1), saved.fewest_runs(2)) == (1, 3, 4)
  expect saved.best_game(1)?.moves.size == 1
}

test "no two puzzles share a key" (number: Number) {
  expect number_of(key_of(number)) == number and number_of(unread_key(key_of(number))) is none
}

test "every key has the prefix" (number: Number) {
  for key in [Text(older_key), Text(opened_key), key_of(number)] {
    expect key.starts_with(key_prefix) and unread_key(key).starts_with(key_prefix)
  }
}

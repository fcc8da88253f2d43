// What the tests use to write saves and to read them back. The keys and fields are spelled out
// here, apart from the page's own, so that a test can write a save that the page never would.
import json { Json }
import test_tabs { BrowserTab, open_blank_tab, open_tab }
import ./player { send_by_hand, text }
import ./routes { short }
import ./rules/run { Move }
import ./state/attempt { Win }
import ./state/saved { Saved }
import ./state/storage_keys { read_stored }

// One puzzle's save.
pub data SavedGame {
  moves: List<Move> = [],
  fewest_runs: Int? = none,
  fewest_unaided: Int? = none,
  best_game: Win? = none,
  is_helped: Bool? = false,
  restarts: Int = 0,
}

pub SavedGame is Json

// A puzzle whose first win is on the board.
pub fn won_by(moves: List<Move>, is_helped: Bool = false) -> SavedGame {
  SavedGame {
    moves,
    fewest_runs: moves.size,
    fewest_unaided: if is_helped { none } else { moves.size },
    best_game: Win { moves, is_helped },
    is_helped,
  }
}

pub fn SavedGame.restarted(self) -> SavedGame {
  SavedGame { ..self, moves: [], is_helped: false, restarts: @restarts + 1 }
}

// A game from before there were marks.
pub fn unmarked(moves: List<Move>, fewest_runs: Int? = none) -> SavedGame {
  SavedGame { moves, fewest_runs, is_helped: none }
}

// Saves a game under its puzzle's own key, as another tab of today's page would.
pub fn save_game(tab: BrowserTab, puzzle: Int, game: SavedGame, is_heard: Bool = true) {
  tab.store(:local, "progress/{puzzle}", json.encode(game), is_heard: is_heard)
}

pub fn save_moves(tab: BrowserTab, puzzle: Int, moves: List<Move>, is_heard: Bool = true) {
  save_game(tab, puzzle, SavedGame { moves }, is_heard: is_heard)
}

// Saves every game under one key, as an older page would.
pub fn save_older(tab: BrowserTab, games: [(Int, SavedGame)], is_heard: Bool = true) {
  tab.store(
    :local,
    "progress",
    older_text(games.map(game => json.encode(game))),
    is_heard: is_heard,
  )
}

// Each part is a puzzle's number and its game, as JSON.
pub fn older_text(parts: [Text], last_opened: Int = 1) -> Text {
  "\{\"last_opened\":{last_opened},\"attempts\":[{parts.join(",")}]}"
}

// This is for a test that tries both.
pub type Form = todays | older

pub fn save_as(tab: BrowserTab, form: Form, games: [(Int, SavedGame)]) {
  match form {
    :todays => for (puzzle, game) in games { save_game(tab, puzzle, game) }
    :older => save_older(tab, games)
  }
}

// Everything in a tab's storage.
pub fn stored_texts(tab: BrowserTab) -> Map<Text, Text> {
  Map.of(
    tab.stored_keys(:local),
    key => (key, tab.stored(:local, key) else panic("a key has gone")),
  )
}

// What a reload would find.
pub fn saved_in(tab: BrowserTab) -> Saved { read_stored(stored_texts(tab)).saved }

// Writes what `from` has stored since `before` over what `to` has, as one browser would.
pub fn pass_on(from: BrowserTab, before: Map<Text, Text>, to: BrowserTab, is_heard: Bool = true) {
  for key, stored in stored_texts(from) {
    if before.get(key) != stored { to.store(:local, key, stored, is_heard: is_heard) }
  }
}

// Does something in a second tab, which the first doesn't hear of.
pub fn unheard(tab: BrowserTab, deed: fn(BrowserTab)) {
  other = open_tab(tab.address(), browser: "other")
  pass_on(tab, Map(), other)
  deed(other)
  pass_on(other, stored_texts(tab), tab, is_heard: false)
}

// Puzzle 2 was won unaided, and is still on the board.
const sample = `{"moves":[{"tile":0,"index":3},{"tile":3,"index":0}],"fewest_runs":2,"fewest_unaided":2,"best_game":{"moves":[{"tile":0,"index":3},{"tile":3,"index":0}],"is_helped":false},"is_helped":false,"restarts":0}`

expect json.encode(won_by(short)) == sample

test "today's page saves a win just as in the sample" with test_tabs {
  tab = open_tab("/?puzzle=2")
  send_by_hand(tab, short)
  expect tab.stored_keys(:local).sorted() == ["progress/2", "progress/opened"]
  expect tab.stored(:local, "progress/2") == sample and tab.stored(:local, "progress/opened") == "2"
}

test "today's sample opens with all that it holds" with test_tabs {
  tab = open_blank_tab()
  tab.store(:local, "progress/2", sample)
  tab.store(:local, "progress/opened", "2")
  tab.visit("/")
  expect text(tab, "#title, #runs, #best, #unaided") == "No. 2 Two Strays|2|2|2"
  for label in ["Restart", "Best game"] { tab.click(label) }
  expect text(tab, "#status") == "A star in 2 runs, right on par. Unaided."
}

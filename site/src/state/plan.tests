import random

// The game after a run that the player chose.
fn strayed(take game: Game, edit rng: random.Rng) -> Game {
  while not game.play(Move { tile: rng.below(game.patch.tiles.size), index: rng.below(4) }) {}
  game
}

test "following the hints never takes more than par, whatever happens between them" {
  set_time_limit(180s)
  puzzle = Puzzle(each(2, 3, 4, 5, 6, 12, 19, 23, 1234))
  var rng = random.new(puzzle.number), game = Game(puzzle.patch()), plan: Plan? = none
  while not game.is_won() {
    // The page is reloaded, or hints on another puzzle, or after a run that's then undone.
    match rng.below(3) {
      0 => plan = none
      1 => _ = choose_hint(edit plan, Puzzle(4), Game(Puzzle(4).patch()))
      else => _ = choose_hint(edit plan, puzzle, strayed(game, edit rng))
    }

    expect game.play(choose_hint(edit plan, puzzle, game) else panic("there's no hint"))
    expect game.moves.size <= puzzle.par
  }
}

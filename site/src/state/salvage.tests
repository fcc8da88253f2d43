// These read older saves, which have every puzzle in one text. Each puzzle's part of one is read
// just as today's save of that puzzle is.
import ../routes { first_win, game_after, short }

// Puzzle 1 was won and restarted, and then had a hint. Puzzle 2 was won, and puzzle 3 had a hint.
fn played() -> Saved {
  var saved = Saved()
  for (number, moves) in [(1, first_win), (2, short)] {
    expect saved.note(number, saved.standing(number), game_after(number, moves), false)
  }

  expect saved.restart(1, saved.standing(1)) is :made(_)
  for number in [1, 3] { expect saved.note_help(number, saved.standing(number)) }
  saved
}

test "a save that's whole is read as it was written" {
  expect read_older_save(json.encode(played())) == Reading { found: played(), is_damaged: false }
}

test "any one character that's lost or garbled costs its own best game, or at most its own puzzle" {
  saved = played()
  whole = json.encode(saved)
  number: Number = each(1, 2, 3)
  part = json.encode((number, saved.attempt(number)))
  best_game = json.encode(saved.best_game(number))
  for at in 0..part.size {
    for garble in ["", "#", "[", "]", "\{", "}", ",", "\""] {
      if part[at..=at] == garble { continue }
      reading = read_older_save(whole.replace(part, "{part[..at]}{garble}{part[at + 1..]}"))
      found = reading.found
      expect reading.is_damaged and found.last_opened == saved.last_opened
      for other in 1..=3 {
        if other != number { expect found.attempt(other) == saved.attempt(other) }
      }

      if part.bytes.find_bytes(best_game) is some(start) and start <= at < start + best_game.size {
        expect found.standing(number) == saved.standing(number)
        expect found.is_helped(number) == saved.is_helped(number)
        expect found.fewest_runs(number) == saved.fewest_runs(number)
        expect found.fewest_unaided(number) == saved.fewest_unaided(number)
      }

      // The mark is kept, unless the damage hides which puzzle it's for.
      expect found.is_helped(number) or not saved.is_helped(number) or at < `[1,{`.size
      expect [none, saved.fewest_unaided(number)].has(found.fewest_unaided(number))
    }
  }
}

test "a save that's cut off keeps each puzzle that came before the cut" {
  saved = played()
  whole = json.encode(saved)
  for size in 0..whole.size {
    reading = read_older_save(whole[..size])
    expect reading.is_damaged
    for number in 1..=3 {
      if whole[..size].contains(json.encode((number, saved.attempt(number)))) {
        expect reading.found.attempt(number) == saved.attempt(number)
      } else {
        expect reading.found.fewest_unaided(number) is none
      }
    }
  }
}

test "a puzzle whose part is JSON, but no game, starts again as helped" {
  part = each("null", `"junk"`, `{"moves":[[1,0],[2,0]]}`, `{"fewest_runs":0}`, `{"is_helped":1}`)
  reading = read_older_save("\{\"attempts\":[[3,{part}],[2,\{\"fewest_runs\":2}]]}")
  expect reading.is_damaged and reading.found.attempts.keys() == [3, 2]
  expect reading.found.attempt(3) == Attempt().salvaged() and reading.found.is_helped(3)
  expect reading.found.fewest_runs(2) == 2
}

test "a part whose number is no puzzle's, or has been had already, is damage" {
  reading = read_older_save(
    "\{\"attempts\":[[2,\{\"fewest_runs\":2}],[{each(0, 2)},\{\"fewest_runs\":1}]]}"
  )
  expect reading.is_damaged and reading.found.attempts.size == 1
  expect reading.found.fewest_runs(2) == 2
}

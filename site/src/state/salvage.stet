// Reads stored text, and keeps what it can of any that's damaged.
import json { Json, RawJson }
import ../puzzles { Number }
import ./attempt { Attempt }
import ./saved { Saved }

pub data Reading<T> { found: T, is_damaged: Bool }

// A save whose puzzles haven't been read yet.
data Outline { attempts: List<(Int, RawJson)> }
Outline is Json

pub fn read_older_save(text: Str) -> Reading<Saved> {
  if exactly<Saved>(text) is some(found) and found.attempts.all(is_possible) {
    return Reading { found, is_damaged: false }
  }

  outline = json.try_decode<Outline>(text)
  parts = outline?.attempts.map(((key, part)) => (key, Text(part.text()))) else find_parts(text)
  var attempts = Map<Int, Attempt>()
  for (key, part) in parts {
    if Number.of(key) is not none and not attempts.has(key) {
      attempts[key] = read_attempt(part).found
    }
  }

  // If nothing at all could be read, the player starts afresh.
  if outline is none and attempts.all((_, attempt) => attempt == Attempt().salvaged()) {
    attempts.clear()
  }

  Reading { found: Saved.of(find_last_opened(text) else 1, attempts), is_damaged: true }
}

fn is_possible(key: Int, attempt: Attempt) -> Bool {
  Number.of(key) is not none and attempt.has_possible_scores()
}

pub fn read_attempt(text: Str) -> Reading<Attempt> {
  // A damaged game is unmarked only if its mark could be read.
  claim if result.is_damaged { result.found.is_helped is not none }

  if exactly<Attempt>(text) is some(found) and found.has_possible_scores() {
    return Reading { found, is_damaged: false }
  }

  for repaired in [some(Text(text)), without_best_game(text)] {
    if json.try_decode<Attempt>(repaired else continue) is some(kept)
        and kept.has_possible_scores() {
      return Reading { found: kept.salvaged(), is_damaged: true }
    }
  }

  Reading { found: Attempt().salvaged(), is_damaged: true }
}

// A name that isn't known may be what's left of one that was.
fn exactly<T: Json + Owned>(text: Str) -> T? {
  json.decode_strict<T>(text) catch _ { return none }
}

fn fields_of(text: Str) -> Map<Text, RawJson>? { json.try_decode<Map<Text, RawJson>>(text) }

fn without_best_game(text: Str) -> Text? {
  if fields_of(text) is some(fields) {
    return json.encode(fields.filter((name, _) => name != "best_game"))
  }

  // The best game has a mark too, but only the game's own is followed by its Restarts.
  (before, some(after)) = text.cut_text(`"best_game"`) else return none
  for mark in [`"is_helped":true,"restarts"`, `"is_helped":false,"restarts"`] {
    if after.cut_text(mark).1 is some(end) { return "{before}{mark}{end}" }
  }

  none
}

// Finds each puzzle's part of a save that isn't JSON. Nothing else in one begins like `[12,{`.
fn find_parts(text: Str) -> List<(Int, Text)> {
  var parts = List<(Int, Text)>()
  for piece in text.split('[') {
    if piece.cut_text(`,{`) is (digits, some(rest)) and digits.to_int() is some(key) {
      parts.push((key, "\{{rest}"))
    } else if edit parts.last() is some(part) {
      part.1.add("[{piece}")
    }
  }

  parts.map(((key, part)) => (key, up_to_its_end(part)))
}

// A part ends with `}]`, but so does a list of moves.
fn up_to_its_end(part: Str) -> Text {
  pieces = part.split_text("}]")
  endings = List.filled_by(pieces.size - 1, i => pieces[..=i].join("}]") + "}")
  endings.first_where(ending => fields_of(ending) is not none) else endings.last() else Text(part)
}

fn find_last_opened(text: Str) -> Number? {
  rest = try text.cut_text(`"last_opened":`).1
  Number.of(try rest.cut(',').0.to_int())
}

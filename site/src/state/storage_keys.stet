// Where progress is kept in storage. Each puzzle has its own key, so that saving one can't erase
// another, however far behind a tab is. Older pages kept them all under one key, which is only
// read.
import ../puzzles { Number }
import ./salvage { read_attempt, read_older_save }
import ./saved { Saved }

// Every key below begins with this, so that a tab can find them all, and hear when one changes.
pub const key_prefix = "progress"

pub const older_key = "progress"
pub const opened_key = "progress/opened"

pub fn key_of(number: Number) -> Text { "progress/{number}" }

// This has a copy of a key's damaged text, once the player has been told of it.
pub fn unread_key(key: Str) -> Text { "{key}.unread" }

fn number_of(key: Str) -> Number? { Number.of(try key.strip_prefix("progress/")?.to_int()) }

pub data Stored { saved: Saved, damaged_keys: List<Text> }

pub fn read_stored(texts: Map<Text, Text>) -> Stored {
  older = read_older_save(texts.get(older_key) else `{}`)
  var attempts = copy older.found.attempts, damaged_keys = List<Text>()
  if older.is_damaged { damaged_keys.push(older_key) }
  for key, text in texts {
    number = number_of(key) else continue
    own = read_attempt(text)
    if own.is_damaged { damaged_keys.push(key) }

    // A tab that's still running an older page may have won it since.
    attempts[number] = own.found.joined(older.found.attempt(number))
  }

  opened = texts.get(opened_key)?.to_int()
  last_opened = Number.of(opened else older.found.last_opened) else 1
  Stored { saved: Saved.of(last_opened, attempts), damaged_keys }
}

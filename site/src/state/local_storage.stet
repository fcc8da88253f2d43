// Reads and writes the progress in the browser's storage.
import json
import ../puzzles { Number }
import ./attempt { Attempt }
import ./damage
import ./saved { Saved }
import ./storage_keys { Stored, key_of, key_prefix, opened_key, read_stored }

// The stored texts, as this tab last read or wrote them.
var known = Map<Text, Text>()

// Returns none if no other tab has changed them since.
pub fn read_if_changed() -> Saved? {
  var latest = Map<Text, Text>()
  for key in Storage.keys(:local) {
    if key.starts_with(key_prefix) and Storage.get(:local, key) is some(text) { latest[key] = text }
  }

  if latest == @known { return none }
  Stored { saved, damaged_keys } = read_stored(latest)
  damage.tell_if_new(damaged_keys, latest, @known)
  @known = latest
  saved
}

// Each of these returns false if the browser refuses, as when its storage is full.
pub fn write_opened(number: Number) -> Bool { write(opened_key, "{number}") }

pub fn write_attempt(number: Number, kept: Attempt) -> Bool {
  write(key_of(number), json.encode(kept))
}

fn write(key: Str, text: Str) -> Bool {
  if not Storage.set(:local, key, text) { return false }
  @known[key] = text
  damage.remove_copy(key)
  true
}

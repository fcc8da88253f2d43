// Telling the player of damaged saves.
import widgets/toasts
import ./storage_keys { unread_key }

// Damaged texts that this tab has told of. Its next save copies them, so that no tab tells again.
var uncopied = Map<Text, Text?>()

pub fn tell() {
  toasts.show("Some of your saved progress couldn't be read.", kind: :warning, duration: 0s)
}

// A damaged text is news unless this tab has read it `before`, or some tab has copied it.
pub fn tell_if_new(damaged_keys: [Text], latest: Map<Text, Text>, before: Map<Text, Text>) {
  untold = damaged_keys.filter(
    key => latest.get(key) != before.get(key) and latest.get(key) != latest.get(unread_key(key))
  )
  if not untold.is_empty() { tell() }
  for key in untold { @uncopied[key] = latest.get(key) }
}

pub fn write_copies() {
  for key, text in @uncopied { _ = Storage.set(:local, unread_key(key), text) }
  @uncopied.clear()
}

// This is for a key that has been written afresh, so that any later damage to it is news.
pub fn remove_copy(key: Str) { _ = Storage.set(:local, unread_key(key), none) }

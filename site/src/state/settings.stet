// The player's choices, which the browser keeps.
import storage

live ribbons = storage.slot("ribbons", false)
live sound = storage.slot("sound", false)

pub live shows_ribbons = @ribbons.value
pub live has_sound = @sound.value

pub fn toggle_ribbons() { @ribbons.set(not @shows_ribbons) }
pub fn toggle_sound() { @sound.set(not @has_sound) }

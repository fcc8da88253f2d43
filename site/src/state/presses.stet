// The timing of presses. The views hand each press here, where its time decides two things.
//
// A press that a busy tab has kept waiting is handled ahead of the saves that came meanwhile, so it
// has to begin a hold before it changes anything.
//
// A press that began before a hint was drawn mustn't send it, and nor must a key that's held down.
import ../rules/vector { Vector }
import ./aim
import ./busy
import ./commands
import ./hints
import ./keyboard

// These two are on the clock of an event's time stamp.
var hint_drawn_at: F64? = none
var hint_button_down_at: F64? = none

// A frame is painted after its callbacks have run, so this waits for the one that follows.
pub action wait_for_hint_to_be_drawn() {
  restart if running

  @hint_drawn_at = none
  for _ in 0..2 { _ = await Window.next_frame() }
  @hint_drawn_at = busy.now()
}

fn is_too_soon(pressed_at: F64) -> Bool {
  hints.is_shown and not (@hint_drawn_at is some(drawn) and drawn <= pressed_at)
}

fn may_send(event: KeyEvent) -> Bool { not event.repeat and not is_too_soon(event.time_stamp) }

// A button's click follows a key going down, or the pointer or Space coming up. The page hears each
// of those first, so no button has to begin a hold of its own.
pub fn page_key_down(event: KeyEvent) {
  // With nothing focused, a key arrives here as a copy that has lost its time.
  if event.target_is_self { busy.hold() } else { busy.hold_if_busy_since(event.time_stamp) }
  commands.press(event, may_send(event))
}

pub fn page_release(released_at: F64) { busy.hold_if_busy_since(released_at) }

// The board acts on a press before the page hears of it, so it can't leave the hold to the page.
pub fn board_key_down(event: KeyEvent) {
  busy.hold_if_busy_since(event.time_stamp)
  keyboard.press(event, may_send(event))
}

pub fn board_pointer_down(event: PointerEvent, place: Vector) {
  if event.button == 0 and not is_too_soon(event.time_stamp) { aim.pointer_down(event.id, place) }
}

pub fn board_pointer_up(event: PointerEvent) {
  busy.hold_if_busy_since(event.time_stamp)
  aim.pointer_up(event.id)
}

// A click comes when a press ends, but what counts is what the button said when it began.
pub fn hint_button_pointer_down(event: PointerEvent) { @hint_button_down_at = event.time_stamp }

pub fn hint_button_key_down(event: KeyEvent) {
  if not event.repeat { @hint_button_down_at = event.time_stamp }
}

pub fn hint_button_click(clicked_at: F64) {
  if not is_too_soon(@hint_button_down_at.take() else clicked_at) { hints.ask() }
}

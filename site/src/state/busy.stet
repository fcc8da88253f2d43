// A tab hears of other tabs' saves only while it's idle. So after it has been busy, what it reads
// from storage may be out of date, and it holds its own saves until it has caught up.
import browser
import ./progress

const long_ms = 50.0

pub var is_catching_up = false

// This is on the same clock as an event's time stamp.
pub fn now() -> F64 { window.performance.now() }

// `start` is when some work began, or when a press was made. A press that has been kept waiting is
// handled ahead of the saves that came meanwhile.
pub fn note_since(start: F64) {
  if now() - start > long_ms { catch_up() }
}

// Saves are heard of one at a time, so more may be on their way.
pub fn note_news() {
  if @is_catching_up { catch_up() }
}

pub action catch_up() {
  restart if running

  // The first sleep may run out while the tab is still busy.
  @is_catching_up = true
  for _ in 0..2 { await sleep(25ms) }
  finish()
}

task finish_before_closing {
  run while @is_catching_up

  await Window.wait_for(["pagehide"])
  finish()
}

fn finish() {
  @is_catching_up = false
  progress.end_hold()
}

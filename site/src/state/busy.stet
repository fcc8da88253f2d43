// A tab hears of other tabs' saves only while it's idle. So after it has been busy, what it reads
// from storage may be out of date, and it holds its own saves until it has heard the news.
import browser
import ./progress

// A tab that has been busy for longer than this holds its saves until it has been quiet as long.
const quiet_time = 50ms

pub var is_holding = false

// This is in milliseconds, on the same clock as an event's time stamp.
pub fn now() -> F64 { window.performance.now() }

// `start` is when some work began, or when a press was made.
pub fn hold_if_busy_since(start: F64) {
  if now() - start > F64(quiet_time.ms()) { hold() }
}

// Saves are heard of one at a time, so more may be on their way.
pub fn extend_hold() {
  if @is_holding { hold() }
}

pub action hold() {
  restart if running

  // This waits in two halves, since the first may run out while the tab is still busy.
  @is_holding = true
  for _ in 0..2 { await sleep(quiet_time / 2) }
  release()
}

task release_before_closing {
  run while @is_holding

  await Window.wait_for(["pagehide"])
  release()
}

fn release() {
  @is_holding = false
  progress.end_hold()
}

import json
import test_tabs { BrowserTab, css, open_tab }
import ../player { text }
import ./saved { Saved }

with test_tabs

fn send_a_run(tab: BrowserTab) {
  for key in ["enter", "enter", "enter"] { tab.press_in(css("#board"), key) }
}

test "a tab that was left open doesn't erase the runs that were made in another" {
  (older, newer) = (open_tab("/?puzzle=7"), open_tab("/?puzzle=7"))
  for _ in 0..3 { send_a_run(newer) }
  newer.close()
  send_a_run(older)
  older.reload()
  expect text(older, "#runs") == "4"
}

type Deed = run | undo | restart | reopen

// A browser doesn't tell a frozen tab what the others have saved.
data Turn { is_left: Bool, deed: Deed, is_heard: Bool }

fn saved_moves(tab: BrowserTab) -> List<Move> {
  json.decode<Saved>(tab.stored(:local, "progress") else panic("nothing was saved")).moves(5)
}

fn carry_out(tab: BrowserTab, deed: Deed) {
  match deed {
    :run => send_a_run(tab)
    :undo => tab.press("ctrl+z")
    :restart => tab.press("r")
    :reopen => tab.click(css("#puzzle-5"))
  }
}

fn is_result(deed: Deed, before: [Move], after: [Move]) -> Bool {
  match deed {
    :run => after.size == before.size + 1 and after[..before.size] == before
    :undo => before.is_empty() or after == before[..before.size - 1]
    :restart => after.is_empty()
    :reopen => after == before
  }
}

test "two tabs play one game, and neither changes runs that it hasn't shown" (turns: [Turn; 8]) {
  set_time_limit(180s)

  // Each has a browser of its own, so that the test can choose which saves the other hears of.
  tabs = [open_tab("/?puzzle=5", browser: "left"), open_tab("/?puzzle=5", browser: "right")]
  var is_behind = [false, false]
  for turn in turns {
    (own, other) = if turn.is_left { (0, 1) } else { (1, 0) }
    (before, shown) = (saved_moves(tabs[own]), text(tabs[own], "#runs"))
    carry_out(tabs[own], turn.deed)
    after = saved_moves(tabs[own])
    if is_behind[own] and after == before { continue }
    expect shown == "{before.size}" and is_result(turn.deed, before, after)
    expect text(tabs[own], "#runs") == "{after.size}"
    if after == before { continue }

    tabs[other].store(
      :local,
      "progress",
      tabs[own].stored(:local, "progress"),
      is_heard: turn.is_heard,
    )
    is_behind[own] = false
    is_behind[other] = not turn.is_heard
  }
}

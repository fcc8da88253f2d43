// Saving while the browser's storage is full, and once there's room again.
import test_tabs { BrowserTab, css, open_tab }
import ./player { follow_hints, send_by_hand, text }

with test_tabs

const warning = "Your changes couldn't be saved on this device."

fn dismiss_warning(tab: BrowserTab) {
  expect tab.is_visible(warning)
  tab.click("Dismiss")
  expect not tab.is_visible(warning)
}

test "once there's room, a tab that couldn't save does, and keeps what another tab saved" {
  set_time_limit(120s)
  (tab, other) = (open_tab("/?puzzle=1"), open_tab("/?puzzle=3"))
  tab.set_storage_full(true)
  send_by_hand(tab, [(3, 0)])
  dismiss_warning(tab)
  tab.set_storage_full(false)
  follow_hints(other)
  tab.click(css("#puzzle-2"))
  send_by_hand(tab, [(0, 3), (3, 0)])
  expect not tab.is_visible(warning)
  tab.reload()
  expect text(tab, "#runs, #best, #unaided") == "2|2|2"
  tab.click("Restart")
  expect tab.is_enabled("Best game")
  tab.click(css("#puzzle-3"))
  expect text(tab, "#best, #unaided") == "2|–"
}

test "a win that can't be saved brings a new warning, though the last was dismissed" {
  set_time_limit(120s)
  tab = open_tab("/?puzzle=1")
  tab.set_storage_full(true)
  send_by_hand(tab, [(3, 0)])
  dismiss_warning(tab)
  tab.click(css("#puzzle-2"))
  follow_hints(tab)
  expect tab.is_visible(warning)
}

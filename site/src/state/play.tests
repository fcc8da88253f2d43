import test_tabs { BrowserTab, css, open_tab }
import ../player { text }

with test_tabs

fn send_a_run(tab: BrowserTab) {
  for key in ["enter", "enter", "enter"] { tab.press_in(css("#board"), key) }
}

test "a tab that was left open doesn't erase the runs that were made in another" {
  (older, newer) = (open_tab("/?puzzle=7"), open_tab("/?puzzle=7"))
  for _ in 0..3 { send_a_run(newer) }
  newer.close()
  send_a_run(older)
  older.reload()
  expect text(older, "#runs") == "4"
}

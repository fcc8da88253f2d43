// Moving between puzzles, and the browser's Back and Forward.
import test_tabs { css, open_tab, wait }
import ./player { drawn_tiles, follow_hints, send_a_run, text }

with test_tabs

test "Back returns to a wild patch as it was left, and Forward leaves it again" {
  set_time_limit(120s)
  tab = open_tab("/?puzzle=1234")
  send_a_run(tab)
  wait(5s)
  as_left = drawn_tiles(tab)
  tab.click(css("#puzzle-2"))
  send_a_run(tab)
  tab.click("Undo")
  tab.back()
  expect tab.address() == "/?puzzle=1234" and text(tab, "#title") == "No. 1234 Wild Patch"
  expect text(tab, "#runs, #par") == "1|5" and tab.is_enabled("Undo")
  expect drawn_tiles(tab) == as_left
  tab.forward()
  expect tab.address() == "/?puzzle=2" and text(tab, "#title, #runs") == "No. 2 Two Strays|0"
}

test "Next puzzle is one step, and the open puzzle's button is none" {
  // An earlier visit marks where this one's steps begin.
  tab = open_tab("/?puzzle=3")
  tab.visit("/?puzzle=1")
  follow_hints(tab)
  tab.click("Next puzzle")
  for _ in 0..2 { tab.click(css("#puzzle-2")) }
  tab.back()
  expect text(tab, "#title, #best") == "No. 1 First Light|1"
  expect text(tab, "#status") == "A star in 1 run, right on par."
  tab.back()
  expect tab.address() == "/?puzzle=3"
}

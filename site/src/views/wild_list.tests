import test_tabs { css, open_tab }
import ../player { follow_hints, listed, send_a_run, text }

with test_tabs

test "a new tab lists the wild patches that were played, lowest first, and opens them" {
  set_time_limit(120s)
  earlier = open_tab("/?puzzle=1234")
  send_a_run(earlier)
  earlier.visit("/?puzzle=14")
  earlier.visit("/?puzzle=13")
  for _ in 0..2 { send_a_run(earlier) }
  earlier.close()

  tab = open_tab("/?puzzle=1")
  expect listed(tab) == ["Wild patch 13 2 runs", "Wild patch 1234 1 run"]
  tab.click(css("#puzzle-1234"))
  expect text(tab, "#title, #runs") == "No. 1234 Wild Patch|1"
  expect text(tab, "nav [aria-current='true']") == "Wild patch 1234 1 run"
}

test "a best score keeps a patch listed, and one without it leaves with its last run" {
  set_time_limit(120s)
  tab = open_tab("/?puzzle=1234")
  expect tab.count(css("#wild-patches")) == 0
  follow_hints(tab)
  tab.click("Restart")
  expect listed(tab) == ["Wild patch 1234 0 runs best 5"]
  tab.visit("/?puzzle=13")
  send_a_run(tab)
  expect listed(tab) == ["Wild patch 13 1 run", "Wild patch 1234 0 runs best 5"]
  tab.click("Undo")
  expect listed(tab) == ["Wild patch 1234 0 runs best 5"]
}

test "the list follows another tab's play" {
  (tab, other) = (open_tab("/?puzzle=1"), open_tab("/?puzzle=13"))
  send_a_run(other)
  expect listed(tab) == ["Wild patch 13 1 run"]
  other.click("Restart")
  expect tab.count(css("#wild-patches")) == 0
}

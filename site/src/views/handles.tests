import test_tabs { css, open_tab, wait }
import ../player { click, place, text }

test "a newcomer who presses the ringed pearl wins by any of its arrows" with test_tabs {
  set_time_limit(120s)
  tab = open_tab("/")
  click(tab, place(tab, ".beacon"))
  click(tab, place(tab, ".arrow:nth-of-type({each(1..=6)})"))
  wait(1s)
  expect text(tab, "#status") == "A star in 1 run, right on par. Unaided."
  tab.click("Next puzzle")
  expect tab.count(css(".beacon")) == 0
}

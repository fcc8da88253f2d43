import test_tabs { BrowserTab, css, open_tab, wait }
import ../player {
  attribute, click, drag, harmful_arrow, text, tip_pearl, west_pearl, winning_arrow,
}

with test_tabs

fn scores(tab: BrowserTab) -> Text { text(tab, "#runs, #par, #beads") }

expect verdict(4, 5) == "A star in 4 runs, 1 under par."
expect verdict(8, 5) == "A star in 8 runs, 3 over par."

test "Undo, Redo and Restart move the score and the beads together" {
  tab = open_tab("/")
  expect scores(tab) == "0|1|2"
  expect tab.is_disabled("Undo") and tab.is_disabled("Redo") and tab.is_disabled("Restart")
  drag(tab, west_pearl, harmful_arrow)
  expect scores(tab) == "1|1|6"
  tab.click("Undo")
  expect scores(tab) == "0|1|2"
  tab.click("Redo")
  expect scores(tab) == "1|1|6"
  tab.click("Restart")
  expect scores(tab) == "0|1|2"
  tab.click("Undo")
  expect scores(tab) == "1|1|6"
}

test "Undo stops a run that's still playing, and Redo lets go of a pearl" {
  tab = open_tab("/")
  click(tab, west_pearl)
  click(tab, harmful_arrow)
  wait(400ms)
  tab.click("Undo")
  expect scores(tab) == "0|1|2" and tab.count(css(".pearl")) == 19
  click(tab, west_pearl)
  tab.click("Redo")
  expect tab.count(css(".arrow")) == 0
}

test "the star is announced once its tiles have arrived" {
  tab = open_tab("/")
  click(tab, tip_pearl)
  click(tab, winning_arrow)
  expect tab.count(css(".radiance")) == 0
  wait(1s)
  expect tab.count(css(".radiance")) == 1 and scores(tab) == "1|1|0"
  expect text(tab, "#status") == "A star in 1 run, right on par. Unaided."
  expect attribute(tab, ".advice .stars", "aria-label") == "3 of 3 stars"
}

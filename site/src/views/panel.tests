import test_tabs { BrowserTab, css, open_tab, wait }
import ../player {
  attribute, click, drag, harmful_arrow, listed, send_by_hand, text, tip_pearl, west_pearl,
  winning_arrow,
}
import ../rules/run { Move }

with test_tabs

fn scores(tab: BrowserTab) -> Text { text(tab, "#runs, #par, #beads") }

expect verdict(4, 5) == "A star in 4 runs, 1 under par."
expect verdict(8, 5) == "A star in 8 runs, 3 over par."

test "Undo, Redo and Restart move the score and the beads together" {
  tab = open_tab("/")
  expect scores(tab) == "0|1|2"
  expect tab.is_disabled("Undo") and tab.is_disabled("Redo") and tab.is_disabled("Restart")
  drag(tab, west_pearl, harmful_arrow)
  expect scores(tab) == "1|1|6"
  tab.click("Undo")
  expect scores(tab) == "0|1|2"
  tab.click("Redo")
  expect scores(tab) == "1|1|6"
  tab.click("Restart")
  expect scores(tab) == "0|1|2"
  tab.click("Undo")
  expect scores(tab) == "1|1|6"
}

test "Undo stops a run that's still playing, and Redo lets go of a pearl" {
  tab = open_tab("/")
  click(tab, west_pearl)
  click(tab, harmful_arrow)
  wait(400ms)
  tab.click("Undo")
  expect scores(tab) == "0|1|2" and tab.count(css(".pearl")) == 19
  click(tab, west_pearl)
  tab.click("Redo")
  expect tab.count(css(".arrow")) == 0
}

test "the star is announced once its tiles have arrived" {
  tab = open_tab("/")
  click(tab, tip_pearl)
  click(tab, winning_arrow)
  expect tab.count(css(".radiance")) == 0
  wait(1s)
  expect tab.count(css(".radiance")) == 1 and scores(tab) == "1|1|0"
  expect text(tab, "#status") == "A star in 1 run, right on par. Unaided."
  expect attribute(tab, ".advice .stars", "aria-label") == "3 of 3 stars"
}

test "a win under par earns three stars and leaves par alone, and the wild patches come next" {
  set_time_limit(180s)
  tab = open_tab("/?puzzle=12")
  send_by_hand(tab, [
    Move(65, 3), Move(111, 0), Move(38, 0), Move(101, 1), Move(38, 3), Move(67, 3), Move(21, 3),
    Move(126, 3), Move(1, 0), Move(99, 1), Move(38, 3), Move(120, 0), Move(30, 0), Move(30, 0),
    Move(1, 0),
  ])
  expect text(tab, "#status") == "A star in 15 runs, 1 under par. Unaided."
  expect tab.count(css(".advice .is-lit")) == 3 and text(tab, "#par, #best") == "16|15"
  tab.click("Next puzzle")
  expect text(tab, "#title, #par") == "No. 13 Wild Patch|6"
}

test "the first puzzle comes next after the last wild patch" {
  set_time_limit(120s)
  tab = open_tab("/?puzzle=999999")
  send_by_hand(tab, [Move(45, 3), Move(81, 3), Move(49, 3), Move(55, 1), Move(0, 0)])
  expect text(tab, "#status") == "A star in 5 runs, right on par. Unaided."
  tab.click("Next puzzle")
  expect text(tab, "#title") == "No. 1 First Light" and tab.address() == "/?puzzle=1"
  expect listed(tab) == ["Wild patch 999999 5 runs best 5 unaided 5"]
}

test "a win in twice par earns one star, there and on its puzzle's button" {
  set_time_limit(120s)
  tab = open_tab("/?puzzle=2")
  send_by_hand(tab, [Move(7, 0), Move(8, 0), Move(0, 3), Move(3, 0)])
  expect text(tab, "#status") == "A star in 4 runs, 2 over par. Unaided."
  expect tab.count(css(".advice .is-lit")) == 1 and tab.count(css("#puzzle-2 .is-lit")) == 1
}

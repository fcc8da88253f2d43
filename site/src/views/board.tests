import test_tabs { BrowserTab, css, open_blank_tab, open_tab, wait }
import ../player { click, drag, harmful_arrow, point, text, tip_pearl, west_pearl, winning_arrow }

with test_tabs

test "a click on a pearl shows six arrows, and a click on one sends a run" {
  tab = open_tab("/")
  click(tab, west_pearl)
  expect tab.count(css(".arrow")) == 6 and text(tab, "#runs") == "0"
  click(tab, harmful_arrow)
  expect tab.count(css(".arrow")) == 0 and text(tab, "#runs") == "1"
}

test "a drag sends a run too, and there are no pearls left once the star is made" {
  tab = open_tab("/")
  expect tab.count(css(".pearl")) > 0
  drag(tab, tip_pearl, winning_arrow)
  expect text(tab, "#runs") == "1" and tab.count(css(".pearl")) == 0
}

test "a drag that comes back to its pearl sends nothing, and a click elsewhere lets go of it" {
  tab = open_tab("/")
  point(tab, tip_pearl)
  tab.pointer_down()
  point(tab, winning_arrow)
  expect tab.count(css(".arrow.is-aimed")) == 1
  point(tab, tip_pearl)
  tab.pointer_up()
  expect tab.count(css(".arrow")) == 6
  click(tab, Vector { x: -4.5, y: -4.5 })
  expect tab.count(css(".arrow")) == 0 and text(tab, "#runs") == "0"
}

fn phone_in_mid_swipe() -> BrowserTab {
  tab = open_blank_tab()
  tab.add_touch_screen()
  tab.visit("/")
  tab.finger_down(css("#board"), tip_pearl.x, tip_pearl.y)
  tab.finger_move(css("#board"), winning_arrow.x, winning_arrow.y)
  tab
}

test "a swipe sends a run when the finger lifts" {
  tab = phone_in_mid_swipe()
  tab.finger_up()
  expect text(tab, "#runs") == "1"
}

test "a swipe that's interrupted sends nothing" {
  tab = phone_in_mid_swipe()
  tab.cancel_touch()
  expect text(tab, "#runs") == "0" and tab.count(css(".arrow.is-aimed")) == 0
}

test "a second finger calls a swipe off" {
  tab = phone_in_mid_swipe()
  tab.finger_down(css("#board"), 0.29, 0.725, finger: 2)
  tab.finger_up()
  tab.finger_up(finger: 2)
  expect text(tab, "#runs") == "0"
}

import test_tabs { css, open_tab, wait }
import ../player {
  attribute, click, drag, harmful_arrow, text, tip_pearl, west_pearl, win_in_two, winning_arrow,
}
import ../routes { refused }
import ../saves { SavedGame, save_game }

with test_tabs

test "the best score can fall but never rises, and the shelf shows its stars" {
  set_time_limit(120s)
  tab = open_tab("/")
  expect text(tab, "#best") == "–" and tab.count(css("nav .is-lit")) == 0
  win_in_two(tab)
  expect text(tab, "#best") == "2" and tab.count(css("#puzzle-1 .is-lit")) == 2
  tab.click("Restart")
  drag(tab, tip_pearl, winning_arrow)
  tab.click("Restart")
  win_in_two(tab)
  expect text(tab, "#best") == "1" and tab.count(css(".advice .is-lit")) == 2
  tab.click("Next puzzle")
  expect text(tab, "#title") == "No. 2 Two Strays" and text(tab, ".scores dd") == "0|2|–|–|4"
  expect attribute(tab, "#puzzle-1", "aria-label") == "1. First Light, 3 of 3 stars, won unaided"
}

test "a game that's left in mid-run is there to come back to, even after a reload" {
  tab = open_tab("/")
  click(tab, west_pearl)
  click(tab, harmful_arrow)
  tab.click(css("#puzzle-8"))
  wait(2s)
  expect text(tab, ".scores dd") == "0|10|–|–|10" and tab.is_disabled("Undo")
  expect text(open_tab("/"), "#title") == "No. 8 Compass Rose"
  tab.reload()
  tab.click(css("#puzzle-1"))
  expect text(tab, ".scores dd") == "1|1|–|–|6"
  tab.click("Undo")
  expect text(tab, ".scores dd") == "0|1|–|–|2"
}

test "a wild patch's address gives a friend the same patch" {
  set_time_limit(120s)
  tab = open_tab("/")
  tab.click("Lay a wild patch")
  friend = open_tab(tab.address(), browser: "friend")
  expect text(tab, "#title").ends_with("Wild Patch")
    and text(friend, "#title") == text(tab, "#title")
  expect attribute(friend, ".thread", "d") == attribute(tab, ".thread", "d")
}

test "an address that names no puzzle opens the first" {
  tab = open_tab("/?puzzle={each("0", "-3", "1000000", "star", "")}")
  expect text(tab, "#title") == "No. 1 First Light"
}

test "saved moves that the rules refuse aren't played" {
  tab = open_tab("/")
  save_game(tab, 1, SavedGame { moves: [refused], fewest_runs: 4 })
  tab.reload()
  expect text(tab, ".scores dd") == "0|1|4|–|2"
}

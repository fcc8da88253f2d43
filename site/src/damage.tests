// Saves that have been damaged.
import test_tabs { BrowserTab, css, open_blank_tab }
import ./player { is_helped, send_by_hand, text }

with test_tabs

// Puzzle 2 was won, and then puzzle 1 was won and restarted.
const save = `{"last_opened":1,"attempts":[[2,{"moves":[{"tile":0,"index":3},{"tile":3,"index":0}],"fewest_runs":2,"fewest_unaided":2,"best_game":{"moves":[{"tile":0,"index":3},{"tile":3,"index":0}],"is_helped":false},"is_helped":false,"restarts":0}],[1,{"moves":[],"fewest_runs":1,"fewest_unaided":1,"best_game":{"moves":[{"tile":3,"index":0}],"is_helped":false},"is_helped":false,"restarts":1}]]}`

fn open_with(stored: Str, puzzle: Int) -> BrowserTab {
  tab = open_blank_tab()
  tab.store(:local, "progress", stored)
  tab.visit("/?puzzle={puzzle}")
  tab
}

fn tells_of_damage(tab: BrowserTab) -> Bool { tab.has_text(css("body"), "couldn't be read") }

test "a damaged best game costs only itself, and the page says so" {
  set_time_limit(120s)
  tab = open_with(save.replace(`[{"tile":3,"index":0}]`, "[]"), 2)
  expect text(tab, "#runs, #best, #unaided") == "2|2|2" and tab.count(css(".radiance")) == 1
  expect tells_of_damage(tab)
  tab.click(css("#puzzle-1"))
  expect text(tab, "#runs, #best, #unaided") == "0|1|1" and not is_helped(tab)
  expect tab.is_disabled("Best game")
  send_by_hand(tab, [(3, 0)])
  tab.click("Restart")
  tab.reload()
  tab.click("Best game")
  expect text(tab, "#status") == "A star in 1 run, right on par. Unaided."
  expect not tells_of_damage(tab)
}

test "a save that can't be read at all starts afresh, and the page says so once" {
  set_time_limit(120s)
  tab = open_with(save.first_bytes(save.size / 2), 1)
  expect tells_of_damage(tab) and text(tab, "#runs, #best") == "0|–"
  send_by_hand(tab, [(3, 0)])
  tab.reload()
  expect text(tab, "#best") == "1" and not tells_of_damage(tab)
  tab.click(css("#puzzle-2"))
  expect text(tab, "#runs, #best") == "0|–" and not is_helped(tab)
}

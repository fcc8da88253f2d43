import random
import test_tabs { BoundingBox, BrowserTab, css, open_tab }
import ../player { follow_hints, listed, send_a_run, text }
import ../rules/run { Move }
import ../saves { Form, SavedGame, save_as, save_moves }

with test_tabs

test "a new tab lists the wild patches that were played, lowest first, and opens them" {
  set_time_limit(120s)
  earlier = open_tab("/?puzzle=1234")
  send_a_run(earlier)
  earlier.visit("/?puzzle=14")
  earlier.visit("/?puzzle=13")
  for _ in 0..2 { send_a_run(earlier) }
  earlier.close()

  tab = open_tab("/?puzzle=1")
  expect listed(tab) == ["Wild patch 13 2 runs", "Wild patch 1234 1 run"]
  tab.click(css("#puzzle-1234"))
  expect text(tab, "#title, #runs") == "No. 1234 Wild Patch|1"
  expect text(tab, "main [aria-current='true']") == "Wild patch 1234 1 run"
}

test "a best score keeps a patch listed, and one without it leaves with its last run" {
  set_time_limit(120s)
  tab = open_tab("/?puzzle=1234")
  expect tab.count(css("#wild-patches")) == 0
  follow_hints(tab)
  tab.click("Restart")
  expect listed(tab) == ["Wild patch 1234 0 runs best 5"]
  tab.visit("/?puzzle=13")
  send_a_run(tab)
  expect listed(tab) == ["Wild patch 13 1 run", "Wild patch 1234 0 runs best 5"]
  tab.click("Undo")
  expect listed(tab) == ["Wild patch 1234 0 runs best 5"]
}

test "the list follows another tab's play" {
  set_time_limit(120s)
  (tab, other) = (open_tab("/?puzzle=1"), open_tab("/?puzzle=13"))
  send_a_run(other)
  expect listed(tab) == ["Wild patch 13 1 run"]
  other.click("Restart")
  expect tab.count(css("#wild-patches")) == 0
}

test "pressing the open patch's entry leaves Undo and Redo as they were" {
  set_time_limit(120s)
  tab = open_tab("/?puzzle=1234")
  for _ in 0..2 { send_a_run(tab) }
  tab.click("Undo")
  tab.click(css("#puzzle-1234"))
  expect tab.is_enabled("Undo")
  tab.click("Redo")
  expect text(tab, "#runs") == "2"
}

test "in either form of save, the list has just the wild patches with a run or a score, in order" {
  set_time_limit(120s)
  var rng = random.new(0)
  form = each(Form.todays, :older)
  tab = open_tab("/?puzzle=2")
  for _ in 0..20 {
    var games = List<(Int, SavedGame)>(), expected = List<Text>()
    for number in [-1, 0, 1, 12, 13, 14, 99, 100, 1234, 999_999, 1_000_000] {
      (runs, best) = (rng.below(3), if rng.below(2) == 0 { some(rng.between(1, 30)) } else { none })
      games.push((number, SavedGame { moves: List.filled(runs, Move(0, 0)), fewest_runs: best }))
      if 13 <= number <= 999_999 and (runs > 0 or best is not none) {
        score = best.map(fewest => " best {fewest}") else ""
        expected.push("Wild patch {number} {runs.with_noun("run", "runs")}{score}")
      }
    }

    rng.shuffle(edit games)
    save_as(tab, form, games)
    expect listed(tab) == expected
    tab.reload()
    expect listed(tab) == expected
  }
}

// This lists the wild patches from 13 to `last`.
fn reload_with_list(tab: BrowserTab, last: Int) {
  for number in 13..=last { save_moves(tab, number, [Move(0, 0)], is_heard: false) }
  tab.reload()
}

fn fixtures(tab: BrowserTab) -> List<BoundingBox> {
  ["#board", ".controls button", "nav"].flat_map(selector => tab.bounding_boxes(css(selector)))
}

test "a list moves neither the board nor the buttons, however long it is" {
  set_time_limit(120s)
  (width, height) = each((1366, 768), (390, 800), (1366, 650), (1920, 1080), (844, 390), (320, 568))
  tab = open_tab("/?puzzle=1")
  tab.resize(width, height)
  without_list = fixtures(tab)
  for last in [13, 212] {
    reload_with_list(tab, last)
    expect fixtures(tab) == without_list
    for part in ["html", ".shelf"] { expect not tab.overflows_horizontally(css(part)) }
  }
}

test "a long list draws only the entries that are near the screen" {
  set_time_limit(120s)
  tab = open_tab("/?puzzle=1")
  reload_with_list(tab, 5000)
  expect listed(tab)[0] == "Wild patch 13 1 run" and tab.count(css("#wild-patches li")) < 50
}

test "the last of 200 entries can be opened by pointer, even once the screen has been turned" {
  set_time_limit(120s)
  (width, height, scroller) = each((1366, 768, ".shelf"), (390, 800, "#wild-patches"))
  tab = open_tab("/?puzzle=1")
  if each(false, true) { tab.resize(height, width) } else { tab.resize(width, height) }
  reload_with_list(tab, 212)
  tab.resize(width, height)
  tab.scroll_by(css(scroller), 0.0, 10_000.0)
  tab.click(css("#puzzle-212"))
  expect text(tab, "#title") == "No. 212 Wild Patch"
}

test "the last of 200 entries can be opened by keyboard" {
  set_time_limit(120s)
  (width, height) = each((1366, 768), (390, 800))
  tab = open_tab("/?puzzle=1")
  tab.resize(width, height)
  reload_with_list(tab, 212)
  tab.focus("Lay a wild patch")
  for _ in 0..200 { tab.press("tab") }
  box = tab.bounding_box(css("#puzzle-212"))
  expect 0.0 <= box.y and box.y + box.height <= F64(height) + 1.0
  tab.press("enter")
  expect text(tab, "#title") == "No. 212 Wild Patch"
}

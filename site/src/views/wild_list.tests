import random
import test_tabs { BrowserTab, css, open_tab }
import ../player { follow_hints, listed, send_a_run, text }

with test_tabs

test "a new tab lists the wild patches that were played, lowest first, and opens them" {
  set_time_limit(120s)
  earlier = open_tab("/?puzzle=1234")
  send_a_run(earlier)
  earlier.visit("/?puzzle=14")
  earlier.visit("/?puzzle=13")
  for _ in 0..2 { send_a_run(earlier) }
  earlier.close()

  tab = open_tab("/?puzzle=1")
  expect listed(tab) == ["Wild patch 13 2 runs", "Wild patch 1234 1 run"]
  tab.click(css("#puzzle-1234"))
  expect text(tab, "#title, #runs") == "No. 1234 Wild Patch|1"
  expect text(tab, "nav [aria-current='true']") == "Wild patch 1234 1 run"
}

test "a best score keeps a patch listed, and one without it leaves with its last run" {
  set_time_limit(120s)
  tab = open_tab("/?puzzle=1234")
  expect tab.count(css("#wild-patches")) == 0
  follow_hints(tab)
  tab.click("Restart")
  expect listed(tab) == ["Wild patch 1234 0 runs best 5"]
  tab.visit("/?puzzle=13")
  send_a_run(tab)
  expect listed(tab) == ["Wild patch 13 1 run", "Wild patch 1234 0 runs best 5"]
  tab.click("Undo")
  expect listed(tab) == ["Wild patch 1234 0 runs best 5"]
}

test "the list follows another tab's play" {
  (tab, other) = (open_tab("/?puzzle=1"), open_tab("/?puzzle=13"))
  send_a_run(other)
  expect listed(tab) == ["Wild patch 13 1 run"]
  other.click("Restart")
  expect tab.count(css("#wild-patches")) == 0
}

// One puzzle's part of what's saved, in the form that it had before there was a list.
fn attempt(number: Int, runs: Size, best: Int?) -> Text {
  moves = List.filled(runs, `{"tile":0,"index":0}`).join(",")
  score = best.map(fewest => "{fewest}") else "null"
  "[{number},\{\"moves\":[{moves}],\"fewest_runs\":{score}}]"
}

fn save(tab: BrowserTab, attempts: [Text]) {
  tab.store(:local, "progress", "\{\"attempts\":[{attempts.join(",")}]}")
}

test "whatever is saved, the list has just the wild patches with a run or a score, in order" {
  var rng = random.new(each(0..20))
  var attempts = List<Text>(), expected = List<Text>()
  for number in [-1, 0, 1, 12, 13, 14, 99, 100, 1234, 999_999, 1_000_000] {
    (runs, best) = (rng.below(3), if rng.below(2) == 0 { some(rng.between(1, 30)) } else { none })
    attempts.push(attempt(number, runs, best))
    if 13 <= number <= 999_999 and (runs > 0 or best is not none) {
      score = best.map(fewest => " best {fewest}") else ""
      expected.push("Wild patch {number} {runs.with_noun("run", "runs")}{score}")
    }
  }

  rng.shuffle(edit attempts)
  tab = open_tab("/?puzzle=2")
  save(tab, attempts)
  expect listed(tab) == expected
  tab.reload()
  expect listed(tab) == expected
}

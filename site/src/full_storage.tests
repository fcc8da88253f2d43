// Saving while the browser's storage is full, and once there's room again.
import random
import test_tabs { BrowserTab, css, open_tab }
import ./player {
  click, follow_hints, is_helped, play_hint, send_a_run, send_by_hand, text, tip_pearl,
  wait_for_held_saves, winning_arrow,
}
import ./puzzles { Number }
import ./routes { first_win, short }
import ./rules/run { Move }
import ./saves { save_moves, saved_in }

with test_tabs

const warning = "Your changes couldn't be saved on this device."

fn dismiss_warning(tab: BrowserTab) {
  expect tab.is_visible(warning)
  tab.click(css("[data-kind=error] [aria-label=Dismiss]"))
  expect not tab.is_visible(warning)
}

test "once there's room, a tab that couldn't save does, and keeps what another tab saved" {
  set_time_limit(120s)
  (tab, other) = (open_tab("/?puzzle=1"), open_tab("/?puzzle=3"))
  tab.set_storage_full(true)
  send_by_hand(tab, first_win)
  dismiss_warning(tab)
  tab.set_storage_full(false)
  follow_hints(other)
  tab.click(css("#puzzle-2"))
  send_by_hand(tab, short)
  expect not tab.is_visible(warning)
  tab.reload()
  expect text(tab, "#runs, #best, #unaided") == "2|2|2"
  tab.click("Restart")
  expect tab.is_enabled("Best game")
  tab.click(css("#puzzle-3"))
  expect text(tab, "#best, #unaided") == "2|–"
}

test "a win that can't be saved brings a new warning, though the last was dismissed" {
  set_time_limit(120s)
  tab = open_tab("/?puzzle=1")
  tab.set_storage_full(true)
  send_by_hand(tab, first_win)
  dismiss_warning(tab)
  tab.click(css("#puzzle-2"))
  follow_hints(tab)
  expect tab.is_visible(warning)
}

test "Try again saves the win once there's room, and until then warns again" {
  tab = open_tab("/?puzzle=1")
  tab.set_storage_full(true)
  follow_hints(tab)
  tab.click("Try again")
  expect tab.count(css("body *", text: warning)) == 1 and saved_in(tab).fewest_runs(1) is none
  tab.set_storage_full(false)
  tab.click("Try again")
  expect not tab.is_visible(warning) and saved_in(tab).fewest_runs(1) == 1
}

test "another tab's game takes the place of one that couldn't be saved, whose win is kept" {
  (tab, other) = (open_tab("/?puzzle=2"), open_tab("/?puzzle=2"))
  tab.set_storage_full(true)
  follow_hints(tab)
  tab.set_storage_full(false)
  send_a_run(other)
  expect text(tab, "#runs, #best") == "1|2"
  tab.click(css("#puzzle-1"))
  expect text(other, "#runs, #best, #unaided") == "1|2|–" and is_helped(other)
}

test "an unaided win that's waiting for room stays unaided through a later hold" {
  set_time_limit(120s)
  tab = open_tab("/?puzzle=1")
  tab.click("Guide")
  tab.reload()
  tab.set_storage_full(true)
  tab.press("r")
  wait_for_held_saves()
  for place in [tip_pearl, winning_arrow] { click(tab, place) }
  tab.set_storage_full(false)

  // A key with nothing focused begins a hold, and another tab saves during it.
  tab.fire_event(css("main"), "keydown")
  save_moves(tab, 2, [])
  wait_for_held_saves()
  tab.reload()
  expect text(tab, "#runs, #best, #unaided") == "1|1|1" and not is_helped(tab)
}

type Deed = hinted_run | undo | restart | open_another | fill_or_free

const deeds: List<Deed> = Deed.all + [:hinted_run, :hinted_run]

test "whenever storage fills or empties, each change is saved or each win is warned of" {
  set_time_limit(120s)
  var rng = random.new(each(0..6)), is_full = false, opened: List<Number> = [1, 2]
  tabs = [open_tab("/?puzzle=1"), open_tab("/?puzzle=2")]

  // Each puzzle's runs, if their latest change was made while there was room.
  var kept = Map<Number, List<Move>>()
  for _ in 0..50 {
    own = rng.below(2)
    (tab, number) = (tabs[own], copy opened[own])
    if tab.is_visible(warning) { dismiss_warning(tab) }
    (before, runs_before) = (saved_in(tab), text(tab, "#runs"))
    deed = deeds[rng.below(deeds.size)]
    match deed {
      :hinted_run => if tab.is_enabled("Hint") { play_hint(tab) }
      :undo => tab.press("ctrl+z")
      :restart => tab.press("r")
      :open_another => {
        opened[own] = number % 3 + 1
        tab.click(css("#puzzle-{opened[own]}"))
      }
      :fill_or_free => {
        is_full = not is_full
        for each_tab in tabs { each_tab.set_storage_full(is_full) }
      }
    }

    wait_for_held_saves()
    after = saved_in(tab)
    if deed != :open_another and text(tab, "#runs") != runs_before {
      is_won = tab.is_disabled("Hint")
      if is_full {
        expect tab.is_visible(warning) or not is_won
        _ = kept.swap_remove(number)
      } else {
        expect not tab.is_visible(warning)
        expect text(tab, "#runs") == "{after.moves(number).size}"
        expect is_helped(tab) == after.is_helped(number)
        expect after.best_game(number) is not none or not is_won
        kept[number] = after.moves(number)
      }
    }

    for puzzle, moves in kept { expect after.moves(puzzle) == moves }
    for puzzle in 1..=3 {
      if before.fewest_runs(puzzle) is some(best) {
        expect after.fewest_runs(puzzle) is some(now) and now <= best
      }
    }
  }
}

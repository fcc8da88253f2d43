// Two tabs that share one storage. What another tab does to one feature, such as the guide, is
// tested with that feature.
import random
import test_tabs { BrowserTab, css, open_tab, wait }
import ./player {
  drag, follow_hints, is_helped, send_a_run, show_hint, text, tip_pearl, wait_for_held_saves,
  win_in_two, winning_arrow,
}
import ./routes { refused, two_runs }
import ./rules/run { Move }
import ./saves { pass_on, save_moves, saved_in, stored_texts }

with test_tabs

test "two tabs keep each other's progress" {
  (first, second) = (open_tab("/?puzzle=1"), open_tab("/?puzzle=2"))
  drag(first, tip_pearl, winning_arrow)
  second.click(css("#puzzle-3"))
  expect second.count(css("#puzzle-1 .is-lit")) == 3
  first.reload()
  expect text(first, ".scores dd") == "1|1|1|1|0"
}

test "Sound is on in every tab once it's switched on in one, and stays on after a reload" {
  (first, second) = (open_tab("/?puzzle=1"), open_tab("/?puzzle=2"))
  expect second.attribute("Sound", "aria-pressed") == "false"
  first.click("Sound")
  expect second.attribute("Sound", "aria-pressed") == "true"
  first.reload()
  expect first.attribute("Sound", "aria-pressed") == "true"
}

test "a worse win in a tab that was already open doesn't raise the best score" {
  set_time_limit(120s)
  (first, second) = (open_tab("/?puzzle=1"), open_tab("/?puzzle=1"))
  drag(first, tip_pearl, winning_arrow)
  second.click("Restart")
  win_in_two(second)
  first.reload()
  expect text(first, ".scores dd") == "2|1|1|1|0" and text(second, ".scores dd") == "2|1|1|1|0"
}

test "a tab that was left open doesn't erase the runs that were made in another" {
  (older, newer) = (open_tab("/?puzzle=7"), open_tab("/?puzzle=7"))
  for _ in 0..3 { send_a_run(newer) }
  newer.close()
  send_a_run(older)
  older.reload()
  expect text(older, "#runs") == "4"
}

test "a tab that missed a save says so in place of its run, and can then play on" {
  tab = open_tab("/?puzzle=5")
  save_moves(tab, 5, two_runs, is_heard: false)
  send_a_run(tab)
  expect text(tab, "#runs") == "2" and tab.count(css(".splash")) == 0
  expect tab.is_visible("This puzzle was played in another tab. Here's where it was left.")
  send_a_run(tab)
  expect text(tab, "#runs") == "3" and tab.count(css(".splash")) == 1
}

test "another tab's work on a different puzzle leaves Redo and the aim alone" {
  (tab, other) = (open_tab("/?puzzle=5"), open_tab("/?puzzle=6"))
  send_a_run(tab)
  for key in ["ctrl+z", "enter", "enter"] { tab.press(key) }
  send_a_run(other)
  expect tab.is_enabled("Redo") and tab.count(css(".is-aimed")) == 1
}

test "a game goes on when another tab saves moves that the rules refuse" {
  tab = open_tab("/?puzzle=5")
  save_moves(tab, 5, [refused])
  send_a_run(tab)
  expect text(tab, "#runs") == "1"
}

test "a puzzle opens with the runs that another tab saved, even if this one didn't hear of them" {
  tab = open_tab("/?puzzle=1")
  save_moves(tab, 5, two_runs, is_heard: false)
  tab.click(css("#puzzle-5"))
  expect text(tab, "#runs") == "2" and saved_in(tab).moves(5).size == 2
}

// With nothing focused, the page can't tell how long a key has waited.
test "a change that may have been made from old news gives way to the news, and says so" {
  tab = open_tab("/?puzzle=5")
  save_moves(tab, 5, [two_runs[0]])
  tab.press("r")
  expect text(tab, "#runs") == "0" and saved_in(tab).moves(5).size == 1
  has_news = each(false, true)
  if has_news { save_moves(tab, 5, two_runs) }

  wait_for_held_saves()
  kept = if has_news { 2 } else { 0 }
  expect text(tab, "#runs") == "{kept}" and saved_in(tab).moves(5).size == kept
  expect tab.is_visible("This puzzle was played in another tab. Here's where it was left.")
    == has_news
}

type Change = run | undo | restart | reopen

fn make_change(tab: BrowserTab, change: Change) {
  match change {
    :run => send_a_run(tab)
    :undo => tab.press("ctrl+z")
    :restart => tab.press("r")
    :reopen => for number in [1, 5] { tab.click(css("#puzzle-{number}")) }
  }
}

fn is_result(change: Change, before: [Move], after: [Move]) -> Bool {
  match change {
    :run => after.size == before.size + 1 and after[..before.size] == before
    :undo => before.is_empty() or after == before[..before.size - 1]
    :restart => after.is_empty()
    :reopen => after == before
  }
}

test "two tabs play one game, and neither changes runs that it hasn't shown" {
  set_time_limit(120s)
  var rng = random.new(each(0..4))

  // Each has a browser of its own, so that the test can choose which saves the other hears of. A
  // frozen tab hears of none.
  tabs = [open_tab("/?puzzle=5", browser: "left"), open_tab("/?puzzle=5", browser: "right")]
  var is_behind = [false, false]
  for _ in 0..60 {
    own = rng.below(2)
    (tab, change, is_heard) = (tabs[own], Change.all[rng.below(Change.all.size)], rng.below(2) == 0)
    (before, shown) = (saved_in(tab).moves(5), text(tab, "#runs"))
    make_change(tab, change)
    wait_for_held_saves()
    after = saved_in(tab).moves(5)
    if is_behind[own] and after == before { continue }
    expect shown == "{before.size}" and is_result(change, before, after)
    expect text(tab, "#runs") == "{after.size}"
    if after == before { continue }

    pass_on(tab, stored_texts(tabs[1 - own]), tabs[1 - own], is_heard: is_heard)
    is_behind[own] = false
    is_behind[1 - own] = not is_heard
  }
}

type Deed = hint | guide | win | undo | redo | restart | best_game | reload | visit_another

// In puzzle 1, the only run that's sent here wins.
data Position { is_won: Bool, is_helped: Bool }
data Seat { is_guided: Bool = false, past: List<Position> = [], future: List<Position> = [] }

// The rules for help and the best game, as README.md gives them. It shares no code with the page.
data Model {
  now: Position = Position { is_won: false, is_helped: false },
  seats: List<Seat> = [Seat {}, Seat {}],
  has_best: Bool = false,
  has_unaided: Bool = false,
  was_last_win_helped: Bool = false,
}

fn Model.rejoin(edit self, seat: Int) {
  @seats[seat].past = if @now.is_won { [Position { ..@now, is_won: false }] } else { [] }
  @seats[seat].future = []
}

fn Model.apply(edit self, own: Int, deed: Deed) {
  before = copy @now
  match deed {
    :hint => if not before.is_won { @now.is_helped = true }
    :guide => {
      @seats[own].is_guided = not @seats[own].is_guided and not before.is_won
      if @seats[own].is_guided { @now.is_helped = true }
    }
    :win => if not before.is_won { @advance(own, Position { ..before, is_won: true }) }
    :undo => if @seats[own].past.pop() is some(step) {
      @seats[own].future.push(before)
      @now = Position { ..step, is_helped: step.is_helped or before.is_helped }
    }
    :redo => if @seats[own].future.pop() is some(step) {
      @seats[own].past.push(before)
      @now = Position { ..step, is_helped: step.is_helped or before.is_helped }
    }
    :restart => if before.is_won or before.is_helped {
      @advance(own, Position { is_won: false, is_helped: false })
      @rejoin(1 - own)
      for edit seat in @seats { seat.is_guided = false }
    }
    :best_game => if @has_best and not before.is_won {
      @apply(own, :restart)
      @now.is_helped = @was_last_win_helped
      @advance(own, Position { ..@now, is_won: true })
    }
    :reload | :visit_another => {
      @rejoin(own)
      @seats[own].is_guided = false
    }
  }

  if @now.is_won != before.is_won { @rejoin(1 - own) }
  if @now.is_won { @has_best = true }
  if @now.is_won { @was_last_win_helped = @now.is_helped }
  if @now.is_won and not @now.is_helped { @has_unaided = true }
}

fn Model.advance(edit self, own: Int, next: Position) {
  @seats[own].past.push(@now)
  @seats[own].future = []
  @now = next
}

fn carry_out(tab: BrowserTab, deed: Deed) {
  match deed {
    :hint => if tab.is_visible("Hint") and tab.is_enabled("Hint") { show_hint(tab) }
    :guide => tab.press("g")
    :win => if text(tab, "#runs") == "0" { drag(tab, tip_pearl, winning_arrow) }
    :undo => tab.press("ctrl+z")
    :redo => tab.press("ctrl+shift+z")
    :restart => tab.press("r")
    :best_game => tab.press("m")
    :reload => tab.reload()
    :visit_another => for number in [2, 1] { tab.click(css("#puzzle-{number}")) }
  }

  wait(1s)
}

test "whatever two tabs do, the mark, the guide and the scores follow the rules" {
  set_time_limit(180s)
  var rng = random.new(each(0..8)), model = Model {}
  tabs = [open_tab("/?puzzle=1"), open_tab("/?puzzle=1")]
  for done in 0..30 {
    // Each session begins with help, since one unaided win hides any later false ones.
    (own, deed) =
      (rng.below(2), if done == 0 { :guide } else { Deed.all[rng.below(Deed.all.size)] })
    carry_out(tabs[own], deed)
    model.apply(own, deed)
    for i, tab in tabs {
      expect text(tab, "#runs") == (if model.now.is_won { "1" } else { "0" })
      expect text(tab, "#best") == (if model.has_best { "1" } else { "–" })
      expect text(tab, "#unaided") == (if model.has_unaided { "1" } else { "–" })
      expect is_helped(tab) == model.now.is_helped
      expect tab.is_visible("Knots") == model.seats[i].is_guided
      expect tab.is_enabled("Best game") == (model.has_best and not model.now.is_won)
      expect tab.is_enabled("Undo") == (not model.seats[i].past.is_empty())
      expect tab.is_enabled("Redo") == (not model.seats[i].future.is_empty())
    }
  }
}

// A busy tab reads storage as it was, and its writes land on storage as it is.
test "whatever a tab does with storage that's out of date, other puzzles keep all that they have" {
  set_time_limit(120s)
  (tab, busy) = (open_tab("/?puzzle=3"), open_tab("/?puzzle=1", browser: "busy"))
  follow_hints(busy)
  for key in ["r", "ctrl+z", "ctrl+z"] { busy.press(key) }
  before = stored_texts(busy)
  pass_on(busy, Map(), tab)
  follow_hints(tab)
  won = saved_in(tab).attempt(3)
  expect saved_in(tab).best_game(3) is not none

  carry_out(busy, Deed.all[each(0..Deed.all.size)])
  pass_on(busy, before, tab)
  expect saved_in(tab).attempt(3) == won and text(tab, "#runs, #best") == "2|2"
}

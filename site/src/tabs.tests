// Drawn sessions in two tabs, against a plain model of the tickets' rules for help and
// the best game.
import random
import test_tabs { BrowserTab, css, open_tab, wait }
import ./player { drag, follow_hints, is_helped, show_hint, text, tip_pearl, winning_arrow }
import ./saves { pass_on, saved_in, stored_texts }

type Deed = hint | guide | win | undo | redo | restart | best_game | reload | visit_another

// In puzzle 1, the only run that's sent here wins.
data Position { is_won: Bool, is_helped: Bool }
data Seat { is_guided: Bool = false, past: List<Position> = [], future: List<Position> = [] }

data Model {
  now: Position = Position { is_won: false, is_helped: false },
  seats: List<Seat> = [Seat {}, Seat {}],
  has_best: Bool = false,
  has_unaided: Bool = false,
  was_last_win_helped: Bool = false,
}

fn Model.rejoin(edit self, seat: Int) {
  @seats[seat].past = if @now.is_won { [Position { ..@now, is_won: false }] } else { [] }
  @seats[seat].future = []
}

fn Model.apply(edit self, own: Int, deed: Deed) {
  before = copy @now
  match deed {
    :hint => if not before.is_won { @now.is_helped = true }
    :guide => {
      @seats[own].is_guided = not @seats[own].is_guided and not before.is_won
      if @seats[own].is_guided { @now.is_helped = true }
    }
    :win => if not before.is_won { @advance(own, Position { ..before, is_won: true }) }
    :undo => if @seats[own].past.pop() is some(step) {
      @seats[own].future.push(before)
      @now = Position { ..step, is_helped: step.is_helped or before.is_helped }
    }
    :redo => if @seats[own].future.pop() is some(step) {
      @seats[own].past.push(before)
      @now = Position { ..step, is_helped: step.is_helped or before.is_helped }
    }
    :restart => if before.is_won or before.is_helped {
      @advance(own, Position { is_won: false, is_helped: false })
      @rejoin(1 - own)
      for edit seat in @seats { seat.is_guided = false }
    }
    :best_game => if @has_best and not before.is_won {
      @apply(own, :restart)
      @now.is_helped = @was_last_win_helped
      @advance(own, Position { ..@now, is_won: true })
    }
    :reload | :visit_another => {
      @rejoin(own)
      @seats[own].is_guided = false
    }
  }

  if @now.is_won != before.is_won { @rejoin(1 - own) }
  if @now.is_won { @has_best = true }
  if @now.is_won { @was_last_win_helped = @now.is_helped }
  if @now.is_won and not @now.is_helped { @has_unaided = true }
}

fn Model.advance(edit self, own: Int, next: Position) {
  @seats[own].past.push(@now)
  @seats[own].future = []
  @now = next
}

fn carry_out(tab: BrowserTab, deed: Deed) {
  match deed {
    :hint => if tab.is_visible("Hint") and tab.is_enabled("Hint") { show_hint(tab) }
    :guide => tab.press("g")
    :win => if text(tab, "#runs") == "0" { drag(tab, tip_pearl, winning_arrow) }
    :undo => tab.press("ctrl+z")
    :redo => tab.press("ctrl+shift+z")
    :restart => tab.press("r")
    :best_game => tab.press("m")
    :reload => tab.reload()
    :visit_another => for number in [2, 1] { tab.click(css("#puzzle-{number}")) }
  }

  wait(1s)
}

test "whatever two tabs do, the mark, the guide and the scores follow the rules" with test_tabs {
  set_time_limit(180s)
  var rng = random.new(each(0..8)), model = Model {}
  tabs = [open_tab("/?puzzle=1"), open_tab("/?puzzle=1")]
  for done in 0..30 {
    // Each session begins with help, since one unaided win hides any later false ones.
    (own, deed) =
      (rng.below(2), if done == 0 { :guide } else { Deed.all[rng.below(Deed.all.size)] })
    carry_out(tabs[own], deed)
    model.apply(own, deed)
    for i, tab in tabs {
      expect text(tab, "#runs") == (if model.now.is_won { "1" } else { "0" })
      expect text(tab, "#best") == (if model.has_best { "1" } else { "–" })
      expect text(tab, "#unaided") == (if model.has_unaided { "1" } else { "–" })
      expect is_helped(tab) == model.now.is_helped
      expect tab.is_visible("Knots") == model.seats[i].is_guided
      expect tab.is_enabled("Best game") == (model.has_best and not model.now.is_won)
      expect tab.is_enabled("Undo") == (not model.seats[i].past.is_empty())
      expect tab.is_enabled("Redo") == (not model.seats[i].future.is_empty())
    }
  }
}

// A busy tab reads storage as it was, and its writes land on storage as it is.
test "whatever a tab does with storage that's out of date, other puzzles keep all that they have"
    with test_tabs {
  set_time_limit(120s)
  (tab, busy) = (open_tab("/?puzzle=3"), open_tab("/?puzzle=1", browser: "busy"))
  follow_hints(busy)
  for key in ["r", "ctrl+z", "ctrl+z"] { busy.press(key) }
  before = stored_texts(busy)
  pass_on(busy, Map(), tab)
  follow_hints(tab)
  won = saved_in(tab).attempt(3)
  expect saved_in(tab).best_game(3) is not none

  carry_out(busy, Deed.all[each(0..Deed.all.size)])
  pass_on(busy, before, tab)
  expect saved_in(tab).attempt(3) == won and text(tab, "#runs, #best") == "2|2"
}

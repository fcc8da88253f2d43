import test_tabs { BrowserTab, css, open_tab, wait }
import ../player {
  aim_by_hand, click, drag, harmful_arrow, is_helped, place, play_hint, point, send_a_run,
  send_by_hand, show_hint, text, tip_pearl, west_pearl,
}
import ../routes { first_win, nearly_upside_down, upside_down_ending }
import ../rules/vector { Vector }
import ../saves { save_older, unmarked }

with test_tabs

// The knots, the lit pearls and all the pearls.
fn reading(tab: BrowserTab) -> (Text, Int, Int) {
  (text(tab, "#knots"), tab.count(css(".sparkle")), tab.count(css(".pearl")))
}

fn is_guided(tab: BrowserTab) -> Bool {
  is_pressed = tab.attribute("Guide", "aria-pressed") == "true"
  expect tab.is_visible("Knots") == is_pressed
  expect is_pressed or (tab.count(css(".sparkle")) == 0 and text(tab, "#narration") == "")
  is_pressed
}

test "each puzzle opens with the guide off, and it shows the knots and lights their pearls" {
  set_time_limit(120s)
  tab = open_tab("/")
  for (number, knots, lit, all) in [
    (1, 1, 1, 19), (4, 10, 5, 30), (9, 35, 9, 56), (12, 64, 14, 98),
  ] {
    tab.click(css("#puzzle-{number}"))
    expect not is_guided(tab) and not is_helped(tab)
    tab.click("Guide")
    expect is_guided(tab) and is_helped(tab) and reading(tab) == ("{knots}", lit, all)
  }
}

test "the knots fall to none as the hints are followed, and the win is with help" {
  set_time_limit(120s)
  tab = open_tab("/?puzzle=7")
  tab.set_frame_rate(4)
  tab.click("Guide")
  show_hint(tab)
  expect text(tab, "#status") == "5 flips, then it jams. It leaves 28 knots, 2 fewer."
  expect text(tab, "#knots") == "30"
  tab.press_in(css("#board"), "escape")
  for knots in [28, 26, 22, 17, 14, 10, 6, 2, 0] {
    play_hint(tab)
    wait(10s)
    expect text(tab, "#knots") == "{knots}"
  }

  expect text(tab, "#status") == "A star in 9 runs, right on par. With help."
  expect text(tab, "#best, #unaided") == "9|–"
  expect tab.count(css("#puzzle-7 .is-lit")) == 3 and tab.count(css(".medal")) == 0
}

test "the advice says when knots remain and no pearl is lit" {
  set_time_limit(120s)
  tab = open_tab("/?puzzle=33")
  for _ in 0..8 { play_hint(tab) }
  wait(5s)
  advice = "Knots remain, but no pearl is lit. Another run must open one up."
  expect not tab.is_visible(advice)
  tab.click("Guide")
  expect reading(tab) is ("13", 0, _) and tab.is_visible(advice)
  play_hint(tab)
  wait(5s)
  expect reading(tab) is ("12", 1, _) and not tab.is_visible(advice)
}

const lit_advice =
  "Flipping a lit pearl's hexagon undoes a knot. Aim a run to see how many are left."

test "while a pearl is lit, the advice says what that means, and not white pearls or beads" {
  set_time_limit(120s)
  tab = open_tab("/?puzzle=9")
  for opening in ["Bring the five gold diamonds", "Draw the thread tight."] {
    before = text(tab, "#status")
    expect before.starts_with(opening)
    tab.click("Guide")
    expect text(tab, "#status") == lit_advice
    tab.click("Guide")
    expect text(tab, "#status") == before
    send_a_run(tab)
  }
}

test "the guide leaves puzzle 1's opening advice, and what an aimed run says" {
  tab = open_tab("/")
  tab.click("Guide")
  expect text(tab, "#status").starts_with("One gold diamond has strayed from the star.")
  drag(tab, west_pearl, harmful_arrow)
  expect text(tab, "#status") == lit_advice
  for key in ["enter", "enter"] { tab.press_in(css("#board"), key) }
  expect text(tab, "#status") != lit_advice
}

test "in an old save, a pearl that isn't lit makes an upside-down star, which shows no knots" {
  set_time_limit(120s)
  tab = open_tab("/?puzzle=3")
  save_older(tab, [(3, unmarked(nearly_upside_down, fewest_runs: 9))])
  tab.reload()
  expect is_helped(tab) and text(tab, "#runs, #best, #unaided") == "7|9|–"
  tab.click("Guide")
  expect reading(tab) == ("9", 2, 14) and text(tab, "#narration") == "2 of 14 pearls are lit."
  aim_by_hand(tab, upside_down_ending)
  expect text(tab, "#narration").ends_with(" is not lit.")
  expect text(tab, "#status").ends_with(". That makes the star!")
  tab.pointer_down()
  tab.pointer_up()
  wait(3s)
  expect text(tab, "#best, #unaided, #knots") == "8|–|0"
}

test "the lit pearl is the one whose flip undoes the knot, and a screen reader is told of it" {
  tab = open_tab("/")
  tab.press("g")
  expect place(tab, ".sparkle") == tip_pearl and text(tab, "#narration") == "1 of 19 pearls is lit."
  expect tab.attribute(css(".sparkle"), "aria-label") == "Lit pearl"
  tab.focus(css("#board"))
  for key in ["enter", "down", "right", "up", "up", "left", "down", "right"] { tab.press(key) }
  expect text(tab, "#narration").ends_with(" is not lit.")
  tab.press("down")
  expect text(tab, "#narration").ends_with(" is lit.")
}

test "an aimed run says how many knots it leaves, and that's how many it does" {
  set_time_limit(120s)
  (pearl, arrow, left, sentence) = each(
    (west_pearl, harmful_arrow, "3", "It leaves 3 knots, 2 more."),
    (
      Vector { x: -1.902, y: 0.0 },
      Vector { x: -3.269, y: -0.757 },
      "1",
      "It leaves 1 knot, as now.",
    ),
  )
  tab = open_tab("/")
  tab.click("Guide")
  click(tab, pearl)
  point(tab, arrow)
  expect text(tab, "#status").ends_with("border. {sentence}")
  click(tab, arrow)
  wait(3s)
  expect text(tab, "#knots") == left
}

test "the guide stays on through runs, Undo and Redo, and can't be switched on once it's won" {
  tab = open_tab("/")
  tab.click("Guide")
  play_hint(tab)
  wait(5s)
  for (label, knots) in [("Undo", "1"), ("Redo", "0")] {
    tab.click(label)
    expect text(tab, "#knots") == knots
  }

  tab.click("Guide")
  tab.press("g")
  expect not is_guided(tab) and tab.is_disabled("Guide")
}

test "the guide goes off at a reload, and stays on at the open puzzle's button" {
  tab = open_tab("/?puzzle=2")
  tab.click("Guide")
  tab.click(css("#puzzle-2"))
  expect is_guided(tab)
  tab.reload()
  expect not is_guided(tab) and is_helped(tab)
}

test "the guide marks a game with no runs, and goes off with the mark at a Restart" {
  set_time_limit(120s)
  tab = open_tab("/?puzzle=1234")
  for _ in 0..2 { tab.click("Guide") }
  expect not is_guided(tab) and is_helped(tab) and tab.is_enabled("Restart")
  expect tab.count(css("#wild-patches")) == 0
  send_a_run(tab)
  tab.click("Guide")
  for (label, runs, is_marked) in [
    ("Restart", "0", false), ("Undo", "1", true), ("Redo", "0", true), ("Restart", "0", false),
  ] {
    tab.click(label)
    expect text(tab, "#runs") == runs and is_helped(tab) == is_marked and not is_guided(tab)
  }
}

test "one tab's guide helps another's game, and goes off at that tab's Restart" {
  set_time_limit(120s)
  tabs = [open_tab("/?puzzle=1"), open_tab("/?puzzle=1")]
  tabs[0].click("Guide")
  send_by_hand(tabs[1], first_win)
  expect text(tabs[1], "#status").ends_with(" With help.")
  expect is_guided(tabs[0]) and not is_guided(tabs[1])
  tabs[1].click("Restart")
  expect not is_guided(tabs[0])
  send_by_hand(tabs[each(0, 1)], first_win)
  for tab in tabs { expect text(tab, "#unaided") == "1" }
}

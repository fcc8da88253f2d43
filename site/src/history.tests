// Moving between puzzles, and the browser's Back and Forward.
import random
import test_tabs { css, open_tab, wait }
import ./player { drawn_tiles, follow_hints, number_shown, send_a_run, text, wait_for_held_saves }
import ./puzzles { Number }
import ./saves { saved_in }

with test_tabs

test "Back returns to a wild patch as it was left, and Forward leaves it again" {
  set_time_limit(120s)
  tab = open_tab("/?puzzle=1234")
  send_a_run(tab)
  wait(5s)
  as_left = drawn_tiles(tab)
  tab.click(css("#puzzle-2"))
  send_a_run(tab)
  tab.click("Undo")
  tab.back()
  expect tab.address() == "/?puzzle=1234" and text(tab, "#title") == "No. 1234 Wild Patch"
  expect text(tab, "#runs, #par") == "1|5" and tab.is_enabled("Undo")
  expect drawn_tiles(tab) == as_left
  tab.forward()
  expect tab.address() == "/?puzzle=2" and text(tab, "#title, #runs") == "No. 2 Two Strays|0"
}

test "Next puzzle is one step, and the open puzzle's button is none" {
  // An earlier visit marks where this one's steps begin.
  tab = open_tab("/?puzzle=3")
  tab.visit("/?puzzle=1")
  follow_hints(tab)
  tab.click("Next puzzle")
  for _ in 0..2 { tab.click(css("#puzzle-2")) }
  tab.back()
  expect text(tab, "#title, #best") == "No. 1 First Light|1"
  expect text(tab, "#status") == "A star in 1 run, right on par. With help."
  tab.back()
  expect tab.address() == "/?puzzle=3"
}

type Deed = click | enter | lay_wild | back | forward | reload | run | undo | redo | restart

test "each move to a different puzzle is one step, and no way of moving changes a saved game" {
  set_time_limit(120s)
  var rng = random.new(each(0..4))
  tab = open_tab("/?puzzle=4")
  tab.visit("/?puzzle=1")
  follow_hints(tab)

  // The browser's history as it should be, and the place in it.
  var steps: List<Number> = [4, 1], at = 1
  for _ in 0..40 {
    (deed, before) = (Deed.all[rng.below(Deed.all.size)], saved_in(tab))
    var opened: Number = rng.between(1, 3)
    match deed {
      :click => tab.click(css("#puzzle-{opened}"))
      :enter => tab.press_in(css("#puzzle-{opened}"), "enter")
      :lay_wild => {
        tab.click("Lay a wild patch")
        opened = number_shown(tab)
      }
      :back => if at > 1 {
        tab.back()
        at -= 1
      }
      :forward => if at + 1 < steps.size {
        tab.forward()
        at += 1
      }
      :reload => tab.reload()
      :run => send_a_run(tab)
      :undo => tab.press("ctrl+z")
      :redo => tab.press("ctrl+shift+z")
      :restart => tab.press("r")
    }

    if deed is :click | :enter | :lay_wild and opened != steps[at] {
      at += 1
      steps = steps[..at] + [opened]
    }

    wait_for_held_saves()
    after = saved_in(tab)
    expect tab.address() == "/?puzzle={steps[at]}" and number_shown(tab) == steps[at]
    expect text(tab, "#runs") == "{after.moves(steps[at]).size}"
    for number in steps {
      if number == steps[at] and deed is :run | :undo | :redo | :restart { continue }
      expect after.moves(number) == before.moves(number)
      expect after.fewest_runs(number) == before.fewest_runs(number)
      expect after.fewest_unaided(number) == before.fewest_unaided(number)
      expect after.is_helped(number) == before.is_helped(number)
    }
  }

  for number in reverse steps[..at] {
    tab.back()
    expect number_shown(tab) == number
  }
}

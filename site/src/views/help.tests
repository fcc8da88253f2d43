import test_tabs { css, open_tab }
import ../player { place, text, wait_for_held_saves, wait_for_hint }
import ../rules/vector { Vector }

with test_tabs

test "the help counts the patch's diamonds and draws its lines" {
  tab = open_tab("/")
  (fat, thin) = (tab.count(css(".tile.fat")), tab.count(css(".tile.thin")))
  expect (fat, thin) == (28, 17)
  tab.click("How to play")
  expect text(tab, "#census") == "It has 28 fat diamonds and 17 thin ones, and always will."

  // Lines 0.27 and 0.47 from the middle, and 72° apart, cross here.
  expect place(tab, ".crossing:first-of-type").distance(Vector { x: -0.4065, y: 0.27 }) < 0.001
  tab.click("Close")
  expect tab.count(css("#census")) == 0
}

test "the shortcuts do what the help says, but not while it's open" {
  tab = open_tab("/?puzzle=2")
  for (key, runs) in [
    ("h", "0"), ("h", "1"), ("ctrl+z", "0"), ("ctrl+shift+z", "1"), ("?", "1"), ("r", "1"),
    ("escape", "1"), ("r", "0"),
  ] {
    tab.press(key)
    if key == "h" { wait_for_hint() } else { wait_for_held_saves() }
    expect text(tab, "#runs") == runs
  }

  tab.press("b")
  expect tab.count(css(".ribbon")) > 0
}

test "the help says that a star counts either way up" {
  tab = open_tab("/")
  tab.click("How to play")
  expect tab.has_text(css(".lessons"), "A star counts either way up.")
}

test "the help shows a knot before and after its flip, and explains Unaided" {
  tab = open_tab("/")
  tab.click("How to play")
  expect tab.count(css(".knots .sparkle")) == 1
  expect tab.count(css(".knots svg > g:first-of-type .sparkle")) == 1

  // The flip puts a corner of the tiles where the star needs one.
  (before, after) = (".knots svg > g:first-of-type", ".knots svg > g:last-of-type")
  expect place(tab, "{before} .hub") != place(tab, "{before} .wanted")
  expect place(tab, "{after} .hub") == place(tab, "{after} .wanted")
  expect tab.has_text(css(".lessons"), "Unaided is your fewest runs in a win that wasn't helped")
}

test "the help lists the key for the best game" {
  tab = open_tab("/")
  for label in ["How to play", "Keys"] { tab.click(label) }
  expect text(tab, "details").contains("Bring back my best game M ")
}

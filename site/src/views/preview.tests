import test_tabs { css, open_tab }
import ../player {
  attribute, click, harmful_arrow, number, point, show_hint, text, tip_pearl, west_pearl,
  winning_arrow,
}
import ../rules/vector { Vector }

with test_tabs

test "an aimed arrow shows where the gold will land and where the run will stop" {
  tab = open_tab("/")
  click(tab, tip_pearl)
  expect text(tab, ".arrow") == "1|2|2|2|2|1" and tab.count(css(".preview")) == 0
  point(tab, winning_arrow)
  expect text(tab, "#status") == "1 flip, then it jams. That makes the star!"
  expect tab.count(css(".stage")) == 1

  // This is the star's missing point, whose sides lie 54° above and 18° below the horizontal.
  expect attribute(tab, ".landing", "points") == "0.000,0.000 0.588,-0.809 1.539,-0.500 0.951,0.309"
  expect attribute(tab, ".stop", "points") == "0.000,0.000 0.588,-0.809"
}

test "the preview warns of a run that loosens the thread" {
  tab = open_tab("/")
  click(tab, west_pearl)
  point(tab, harmful_arrow)
  expect text(tab, "#status") == "3 flips, then it meets the border. The thread gains 4 beads."
  expect tab.count(css(".stage")) == 3 and tab.count(css(".landing")) == 2
}

test "the preview says when a run leaves the thread as it is" {
  tab = open_tab("/")
  click(tab, Vector { x: -1.902, y: 0.0 })
  point(tab, Vector { x: -3.269, y: -0.757 })
  expect text(tab, "#status") == "1 flip, then it meets the border. The thread gets no tighter."
  expect tab.count(css(".landing")) == 0
}

test "the thread and the dotted star stay over the shade, and wide enough to see on a phone" {
  set_time_limit(120s)
  tab = open_tab("/?puzzle={each(1, 12)}")
  tab.resize(390, 800)
  show_hint(tab)
  pixels_an_edge = tab.bounding_box(css("#board")).width
    / number(attribute(tab, "#board", "viewBox").split(' ').list()[2])
  expect tab.count(css(".shade")) == 1
  for line in [".shade ~ .thread", ".shade ~ g > .home"] {
    expect number(attribute(tab, line, "stroke-width")) * pixels_an_edge >= 2.0
  }
}

import test_tabs { BrowserTab, css, open_tab, wait }
import ../player {
  attribute, click, drag, follow_hints, harmful_arrow, number, parse_pair, place, text, tip_pearl,
  west_pearl, winning_arrow,
}
import ../routes { nearly_upside_down }
import ../rules/run { Move }
import ../saves { save_moves }

with test_tabs

// The middle of every side of every tile, as it's drawn.
fn drawn_sides(tab: BrowserTab) -> List<Vector> {
  var middles = List<Vector>()
  for id in 0..tab.count(css(".tile")) {
    at = place(tab, "[data-tile='{id}']")
    corners = attribute(tab, "[data-tile='{id}'] .face", "points").split(' ').list().map(parse_pair)
    for i in 0..4 {
      middles.push(at.plus(corners[i].toward(corners[(i + 1) % 4], 0.5)))
    }
  }

  middles
}

fn drawn_border(tab: BrowserTab) -> List<Vector> {
  all = drawn_sides(tab)
  all.filter(side => all.count(other => other.distance(side) < 0.01) != 2)
}

test "the tiles are drawn with the same border after a run, and no crack" {
  set_time_limit(120s)
  tab = open_tab("/")
  before = drawn_border(tab)
  expect attribute(tab, ".frame .rim", "d").bytes.count(byte => byte == 'M') == before.size
  expect tab.count(css(".bead")) == 2
  drag(tab, west_pearl, harmful_arrow)
  after = drawn_border(tab)
  expect after.size == before.size and tab.count(css(".bead")) == 6
  expect after.all(side => before.any(other => other.distance(side) < 0.01))
}

test "a gold diamond turns with its hexagon to its place in the star" {
  tab = open_tab("/")
  home = Vector { x: 0.769, y: -0.25 }
  expect place(tab, "[data-tile='3']") == Vector { x: 1.72, y: -0.559 }
  click(tab, tip_pearl)
  click(tab, winning_arrow)
  wait(160ms)
  (angle, middle) = attribute(tab, "g:has(> [data-tile='3'])", "transform").cut(' ')
  expect 30.0 < number(angle.replace("rotate(", "")) < 150.0 and middle == "1.245,-0.405)"
  wait(1s)
  expect place(tab, "[data-tile='3']") == home
}

test "a press during a run skips to its end, and chooses nothing" {
  tab = open_tab("/")
  click(tab, west_pearl)
  click(tab, harmful_arrow)
  expect tab.count(css(".pearl")) == 0
  click(tab, tip_pearl)
  expect tab.count(css(".bead")) == 6
    and tab.count(css(".arrow")) == 0
    and text(tab, "#runs") == "1"
}

test "with reduced motion, a run is over at once" {
  tab = open_tab("/")
  tab.set_reduced_motion(true)
  click(tab, west_pearl)
  click(tab, harmful_arrow)
  expect tab.count(css(".bead")) == 6 and tab.count(css(".splash")) == 0
}

test "the thread goes from tile to neighboring tile, through every gold diamond and bead" {
  tab = open_tab("/?puzzle=8")
  curves = attribute(tab, ".thread", "d").split('Q').list().map(curve => "{curve}")
  bends = curves[1..].map(curve => parse_pair(curve.cut(' ').0))
  expect bends.size == 15
  for i, bend in bends {
    expect bend.distance(bends[(i + 1) % 15]) <= 1.001

    // In this puzzle, two beads follow each gold diamond.
    marker = if i % 3 == 0 { "[data-tile='{i / 3}']" } else { ".bead:nth-of-type({i - i / 3})" }
    expect bend.distance(place(tab, marker)) < 0.01
  }
}

test "the dotted star's points are where the gold diamonds end up" {
  tab = open_tab("/")
  outline = attribute(tab, ".home", "points").split(' ').list().map(parse_pair)
  drag(tab, tip_pearl, winning_arrow)
  for gold in 0..5 {
    expect outline[2 * gold + 1].distance(place(tab, "[data-tile='{gold}']").times(2.0)) < 0.01
  }
}

test "a tile where the thread crosses itself has one bead, in the picture and in the score" {
  tab = open_tab("/?puzzle=3")
  save_moves(tab, 3, [Move(0, 0)])
  tab.reload()

  // The thread bends at five gold diamonds and five other tiles, and at one of those twice.
  expect attribute(tab, ".thread", "d").bytes.count(byte => byte == 'Q') == 11
  expect tab.count(css(".bead")) == 5 and text(tab, "#runs, #beads") == "1|5"
}

test "the dotted outline goes once the star is made, either way up, and comes back on Undo" {
  tab = open_tab("/?puzzle=3")
  save_moves(tab, 3, each(nearly_upside_down, []))
  expect tab.count(css(".home")) == 1
  follow_hints(tab)
  expect tab.count(css(".home")) == 0
  tab.reload()
  expect tab.count(css(".home")) == 0
  tab.click("Undo")
  expect tab.count(css(".home")) == 1
}

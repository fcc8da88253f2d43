import test_tabs { css, open_tab }
import ../player { attribute, drag, text, tip_pearl, winning_arrow }

with test_tabs

test "each tile shows its two ribbons, from side to side, and the choice is kept" {
  tab = open_tab("/")
  expect tab.count(css(".ribbon")) == 0
  tab.click("Show ribbons")
  tab.reload()
  expect tab.count(css(".ribbon")) == 90

  // Family 1 crosses the first gold diamond parallel to its upright sides.
  expect attribute(tab, "[data-tile='0'] [data-family='1']", "points") == "0.000,-0.500 0.000,0.500"
}

test "the page is silent until asked, and a run plays through with sound" {
  tab = open_tab("/")
  expect tab.attribute("Sound", "aria-pressed") == "false"
  tab.click("Sound")
  drag(tab, tip_pearl, winning_arrow)
  expect text(tab, "#status") == "A star in 1 run, right on par. Unaided."
}

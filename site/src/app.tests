import test_tabs { css, open_tab }

test "the mosaic has five gold diamonds among the rest" with test_tabs {
  tab = open_tab("/")
  expect tab.count(css(".tile")) == 45
  expect tab.count(css(".tile.gold.fat")) == 5
}

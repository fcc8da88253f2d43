import test_tabs { BoundingBox, BrowserTab, becomes_true, css, open_tab, wait }
import ./player { follow_hints, show_hint, wait_for_hint }

test "the mosaic has five gold diamonds among the rest" with test_tabs {
  tab = open_tab("/")
  expect tab.count(css(".tile")) == 45
  expect tab.count(css(".tile.gold.fat")) == 5
}

test "the largest puzzle takes a hint and plays it" with test_tabs {
  set_time_limit(120s)
  tab = open_tab("/?puzzle=12")
  tab.click("Hint")
  expect becomes_true(20s, () => tab.is_visible("Play it"))
  wait_for_hint()
  tab.click("Play it")
  wait(3s)
  expect tab.texts(css("#runs")) == ["1"]
}

test "the board and its buttons fit on a phone and on a laptop" with test_tabs {
  (width, height) = each((360, 780), (1366, 650))
  tab = open_tab("/?puzzle=4")
  tab.resize(width, height)
  expect not tab.overflows_horizontally(css("html"))
  for box in [tab.bounding_box(css("#board")), tab.bounding_box("Hint")] {
    expect box.x + box.width <= F64(width) and box.y + box.height <= F64(height)
  }
}

test "pressing things at random breaks nothing" with test_tabs {
  set_time_limit(180s)
  open_tab("/").run_random_steps(40)
}

test "the whole board shows on a small phone that's held sideways" with test_tabs {
  tab = open_tab("/")
  tab.resize(667, 375)
  expect tab.bounding_box(css("#board")).height <= 375.0
}

// The pointer's place in the picture is only right if the board is square.
test "the board is square and no larger than the window, whatever its shape" with test_tabs {
  set_time_limit(120s)
  tab = open_tab("/")
  for width in [320, 480, 568, 640, 703, 704, 844, 1024, 1920] {
    for height in [320, 390, 600, 844, 1366] {
      tab.resize(width, height)
      box = tab.bounding_box(css("#board"))
      expect (box.width - box.height).abs() < 1.0 and 280.0 <= box.width <= F64(min(width, height))
      expect not tab.overflows_horizontally(css("html"))
    }
  }
}

fn fixtures(tab: BrowserTab) -> List<BoundingBox> {
  ["#board", ".scores > div", ".controls button", ".aid"].flat_map(
    part => tab.bounding_boxes(css(part))
  )
}

test "the board, scores and buttons fit, and the guide, a hint and a win move none of them"
    with test_tabs {
  set_time_limit(180s)
  (width, height) = each((1366, 768), (390, 800))
  tab = open_tab("/?puzzle=8")
  tab.resize(width, height)
  at_first = fixtures(tab)
  expect at_first.all(box => box.x + box.width <= F64(width) and box.y + box.height <= F64(height))
  tab.click("Guide")
  expect fixtures(tab) == at_first
  show_hint(tab)
  expect fixtures(tab) == at_first
  tab.click("Play it")
  follow_hints(tab)
  expect tab.is_visible("A star in 10 runs, right on par. With help.") and fixtures(tab) == at_first
  expect not tab.overflows_horizontally(css("html"))
}

test "the six buttons keep to one row, and to the shelf's width, down to a small phone"
    with test_tabs {
  set_time_limit(120s)
  tab = open_tab("/?puzzle=2")
  show_hint(tab)
  for (width, height) in [(320, 640), (360, 780), (370, 780), (390, 800), (1366, 768)] {
    tab.resize(width, height)
    (shelf, boxes) = (tab.bounding_box(css("nav")), tab.bounding_boxes(css(".controls button")))
    expect boxes.size == 6 and not tab.overflows_horizontally("Best game")
    for box in boxes {
      expect box.y == boxes[0].y and box.x + box.width <= shelf.x + shelf.width + 0.5
    }
  }
}

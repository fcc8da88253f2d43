import ./rules/star { beads }
import ./rules/survey { has_one_border, has_overlap }

fn expect_sound(puzzle: Puzzle) {
  patch = puzzle.patch()
  expect has_one_border(patch.tiles) and not has_overlap(patch.tiles)
  for gold in 0..5 {
    expect patch.tiles[gold].shape == :fat and patch.tiles[gold].family == gold
  }

  expect has_thread(patch) and not beads(patch.tiles).is_empty()
  expect find_route(patch, search_width)?.size == puzzle.par
}

test "each chosen puzzle is a whole patch with scattered gold, and can be done in par" {
  set_time_limit(120s)
  expect_sound(Puzzle(each(1..=12)))
}

test "so is a wild one" {
  set_time_limit(120s)
  expect_sound(Puzzle(each(13, 14, 15, 16, 17, 18, 19, 20, 1234, last_number)))
}

test "a number always gives the same wild patch" {
  expect Puzzle(13) == Puzzle(13) and Puzzle(13).grid != Puzzle(14).grid
}

test "par can sometimes be beaten, as the help says" {
  set_time_limit(120s)
  expect Puzzle(12).par == 16 and find_route(Puzzle(12).patch(), 200)?.size == 15
}

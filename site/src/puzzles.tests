import ./rules/knots { crossing_in }
import ./rules/survey { has_one_border, has_overlap }
import ./rules/thread { beads }

fn expect_sound(puzzle: Puzzle) {
  patch = puzzle.patch()
  expect has_one_border(patch.tiles) and not has_overlap(patch.tiles)
  for gold in 0..5 {
    expect patch.tiles[gold].shape == :fat and patch.tiles[gold].family == gold
  }

  // The proof about knots needs no two ribbons to cross twice.
  crossings = patch.tiles.map(crossing_in)
  expect crossings.all(
    own => crossings.count(other => other.has(own.one) and other.has(own.other)) == 1
  )

  expect has_thread(patch) and not beads(patch.tiles).is_empty()
  expect find_route(patch, search_width)?.size == puzzle.par
}

test "each chosen puzzle is a whole patch with scattered gold, and can be done in par" {
  set_time_limit(120s)
  expect_sound(Puzzle(each(1..=12)))
}

test "so is a wild one" {
  set_time_limit(120s)
  expect_sound(Puzzle(each(13, 14, 15, 16, 17, 18, 19, 20, 1234, last_number)))
}

test "a number always gives the same wild patch" {
  expect Puzzle(13) == Puzzle(13) and Puzzle(13).grid != Puzzle(14).grid
}

test "par can sometimes be beaten, as the help says" {
  set_time_limit(120s)
  expect Puzzle(12).par == 16 and find_route(Puzzle(12).patch(), 200)?.size == 15
}

fn fingerprint(number: Number) -> Int {
  var sum = 0
  for tile in Puzzle(number).patch().tiles {
    for p in tile.corners {
      for steps in [p.a, p.b, p.c, p.d, p.e] { sum = (sum * 31 + steps).floor_mod(999_983) }
    }
  }

  sum
}

// Saved games name tiles by their place in the list, and links name puzzles by number. If one of
// these changes, so does the meaning of what people have saved and shared.
test fingerprint {
  1       => 776_499
  2       => 496_284
  3       => 543_578
  4       => 795_461
  5       => 760_978
  6       => 548_290
  7       => 669_867
  8       => 837_351
  9       => 633_590
  10      => 671_630
  11      => 960_642
  12      => 743_554
  13      => 729_292
  14      => 644_496
  1234    => 13_519
  999_999 => 822_629
}

import ./neighbors { hexagons }
import ./pentagrid { Pentagrid }
import ./run { moves_from, send }

test "a pentagon that no other line crosses is already a star" {
  tiles = Pentagrid { offsets: [20, 20, 20, 20, 20] }.patch(3.0).tiles
  expect is_star(tiles) and beads(tiles).is_empty()
}

test "each line across the pentagon puts two beads on the thread" {
  // The corners are 0.74 from the middle, so one line of each family, at 0.4, cuts one off.
  tiles = Pentagrid { offsets: [60, 60, 60, 60, 60] }.patch(4.0).tiles
  expect not is_star(tiles) and beads(tiles).size == 10
}

test "the star forms just when the last bead has gone" {
  start = Pentagrid { offsets: [30, 50, 35, 40, 45] }.patch(2.4)
  var stars = 0
  for first in hexagons(start.tiles).flat_map(moves_from) {
    var middle = copy start
    _ = send(edit middle, first)
    for second in hexagons(middle.tiles).flat_map(moves_from) {
      var end = copy middle
      _ = send(edit end, second)
      expect is_star(end.tiles) == beads(end.tiles).is_empty()
      if is_star(end.tiles) { stars += 1 }
    }
  }

  expect stars > 0
}

test "a patch has no thread if it lacks a gold diamond, or a tile between two of them" {
  whole = Pentagrid { offsets: [60, 60, 60, 60, 60] }.patch(4.0)
  needed = thread(whole.tiles).map(side => side.tile)
  expect has_thread(whole) and needed.size == 15 and not has_thread(Patch([]))
  for id in 0..whole.tiles.size {
    var tiles = copy whole.tiles
    _ = tiles.remove(id)
    expect has_thread(Patch(tiles)) == not needed.has(id)
  }
}

import random
import ./neighbors { hexagons }
import ./pentagrid { Pentagrid }
import ./run { moves_from, send }
import ./vector { axis, center }

test "a pentagon that no other line crosses is already a star" {
  tiles = Pentagrid { offsets: [20, 20, 20, 20, 20] }.patch(3.0).tiles
  expect is_star(tiles) and beads(tiles).is_empty()
}

test "each line across the pentagon puts two beads on the thread" {
  // The corners are 0.74 from the middle, so one line of each family, at 0.4, cuts one off.
  tiles = Pentagrid { offsets: [60, 60, 60, 60, 60] }.patch(4.0).tiles
  expect not is_star(tiles) and beads(tiles).size == 10
}

test "the star forms just when the last bead has gone" {
  start = Pentagrid { offsets: [30, 50, 35, 40, 45] }.patch(2.4)
  var stars = 0
  for first in hexagons(start.tiles).flat_map(moves_from) {
    var middle = copy start
    _ = send(edit middle, first)
    for second in hexagons(middle.tiles).flat_map(moves_from) {
      var end = copy middle
      _ = send(edit end, second)
      expect is_star(end.tiles) == beads(end.tiles).is_empty()
      if is_star(end.tiles) { stars += 1 }
    }
  }

  expect stars > 0
}

test "a patch has no thread if it lacks a gold diamond, or a tile between two of them" {
  whole = Pentagrid { offsets: [60, 60, 60, 60, 60] }.patch(4.0)
  needed = thread(whole.tiles).map(side => side.tile)
  expect has_thread(whole) and needed.size == 15 and not has_thread(Patch([]))
  for id in 0..whole.tiles.size {
    var tiles = copy whole.tiles
    _ = tiles.remove(id)
    expect has_thread(Patch(tiles)) == not needed.has(id)
  }
}

// The beads, found by looking at the picture and without following any ribbon. They're the tiles
// that straddle a line of the pentagon, and lie between the two gold diamonds on that line.
fn beads_by_sight(tiles: [Tile]) -> List<Size> {
  var found = List<Size>()
  for id in gold_count..tiles.size {
    if [0, 1, 2, 3, 4].any(family => is_between_gold(tiles, id, family)) { found.push(id) }
  }

  found
}

fn is_between_gold(tiles: [Tile], id: Size, family: Int) -> Bool {
  banks = tiles[id].corners.map(p => [p.a, p.b, p.c, p.d, p.e][family])
  along = [id, family, (family + 4) % 5].map(tile => center(tiles[tile]).cross(axis(family)))
  banks.has(0) and banks.has(1) and min(along[1], along[2]) < along[0] < max(along[1], along[2])
}

test "the beads are right in all 62 tilings of a decagon, two of which are stars" {
  var found: List<Patch> = [Pentagrid { offsets: [20, 20, 20, 20, 20] }.patch(1.4)], at = 0
  while at < found.size {
    for move in hexagons(found[at].tiles).flat_map(moves_from) {
      var next = copy found[at]
      _ = send(edit next, move)
      if not found.has(next) { found.push(next) }
    }

    at += 1
  }

  expect found.size == 62 and found.count(patch => is_star(patch.tiles)) == 2
  for patch in found {
    expect beads(patch.tiles).sorted() == beads_by_sight(patch.tiles)
    expect is_star(patch.tiles) == beads(patch.tiles).is_empty()
  }
}

test "the beads stay right through a long game that keeps moving the gold" (seed: u16) {
  set_time_limit(120s)
  var patch = Pentagrid { offsets: [70, 49, 77, 84, 20] }.patch(4.5), rng = random.new(seed)
  for _ in 0..100 {
    near = rng.choice(thread(patch.tiles)) else panic("there's no thread")
    tile = if rng.below(2) == 0 { near.tile } else { rng.below(patch.tiles.size) }
    if send(edit patch, Side { tile, index: rng.below(4) }) is none { continue }
    expect beads(patch.tiles).sorted() == beads_by_sight(patch.tiles)
  }
}

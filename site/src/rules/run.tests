import random
import ./lattice { Point }
import ./neighbors { hexagons, ribbon_from, sides }
import ./survey { any_grid, bare_edges, has_overlap }

fn any_move(patch: Patch, edit rng: random.Rng) -> Move {
  rng.choice(hexagons(patch.tiles).flat_map(moves_from)) else panic("there's no hexagon")
}

// The corners inside the patch where just three tiles meet, found by counting.
fn hubs(tiles: [Tile]) -> List<Point> {
  var counts = Map<Point, Int>()
  for tile in tiles {
    for corner in tile.corners { counts.get_or_insert(corner, 0) += 1 }
  }

  for edge in bare_edges(tiles) { counts[edge.0] = 0 }
  counts.keys().filter(corner => counts.get(corner) == 3)
}

test "runs leave the border and the count of each diamond alone, and nothing overlaps" {
  seed = each(0..4)
  var patch = any_grid(seed).patch(4.0), rng = random.new(seed)
  border = bare_edges(patch.tiles)
  fat = patch.tiles.count(tile => tile.shape == :fat)
  for _ in 0..30 {
    expect send(edit patch, any_move(patch, edit rng)) is not none
    expect bare_edges(patch.tiles) == border and not has_overlap(patch.tiles)
    expect patch.tiles.count(tile => tile.shape == :fat) == fat
  }
}

test "a run keeps to its ribbon, skips no tile, and jams at the first that's in no hexagon" {
  seed = each(0..4)
  var patch = any_grid(seed).patch(4.0), rng = random.new(seed)
  for _ in 0..30 {
    move = any_move(patch, edit rng)
    ribbon = ribbon_from(patch.tiles, move).map(side => side.tile)
    run = send(edit patch, move) else panic("the move was refused")
    expect run.flips.all(trio => ribbon.count(tile => trio.has(tile)) == 2)

    reached = ribbon.filter(tile => run.flips.any(trio => trio.has(tile)))
    expect reached == ribbon[..reached.size] and run.jam == ribbon.get(reached.size)
    open = hubs(patch.tiles)
    if run.jam is some(jam) {
      expect not patch.tiles[jam].corners.any(corner => open.has(corner))
    }

    expect hexagons(patch.tiles).size == open.size
  }
}

test "a move that starts in no hexagon, or at no tile, changes nothing" {
  start = any_grid(1).patch(3.0)
  allowed = hexagons(start.tiles).flat_map(moves_from)
  for move in sides(start.tiles) + [Side { tile: 999, index: 0 }] {
    var patch = copy start
    expect (send(edit patch, move) is not none) == allowed.has(move)
    expect (patch != start) == allowed.has(move)
  }
}

// Slow, plain measurements of a patch, for the other tests to use.
import random
import ./lattice { Point }
import ./pentagrid { Pentagrid }
import ./tile { Tile }
import ./vector { Vector, center, project }

pub fn any_grid(seed: Int) -> Pentagrid {
  var rng = random.new(seed)
  loop {
    (a, b, c, d) = (rng.between(1, 99), rng.between(1, 99), rng.between(1, 99), rng.between(1, 99))
    e = 100 - (a + b + c + d) % 100
    if e != 100 { return Pentagrid { offsets: [a, b, c, d, e] } }
  }
}

// The sides that no other tile lies against.
pub fn bare_edges(tiles: [Tile]) -> Set<(Point, Point)> {
  var sides = Set<(Point, Point)>()
  for tile in tiles {
    for i in 0..4 { sides.add((tile.corners[i], tile.corners[(i + 1) % 4])) }
  }

  var bare = Set<(Point, Point)>()
  for side in sides {
    if not sides.has((side.1, side.0)) { bare.add(side) }
  }

  bare
}

// Whether the bare edges make one closed loop, so that there's no hole and no island.
pub fn has_one_border(tiles: [Tile]) -> Bool {
  var next = Map<Point, Point>()
  for edge in bare_edges(tiles) {
    if next.has(edge.0) { return false }
    next[edge.0] = edge.1
  }

  var at = next.keys()[0]
  while next.swap_remove(at) is some(following) { at = following }
  next.is_empty()
}

// Whether a spot just inside any tile's corner is under a second tile too.
pub fn has_overlap(tiles: [Tile]) -> Bool {
  shapes = tiles.map(tile => tile.corners.map(project))
  spots =
    tiles.flat_map(tile => tile.corners.map(corner => project(corner).toward(center(tile), 0.2)))
  spots.any(spot => shapes.count(shape => covers(shape, spot)) != 1)
}

fn covers(shape: [Vector], spot: Vector) -> Bool {
  [0, 1, 2, 3].all(i => shape[(i + 1) % 4].minus(shape[i]).cross(spot.minus(shape[i])) > -1e-9)
}

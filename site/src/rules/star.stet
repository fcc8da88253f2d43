// The goal. Five lines of the grid make a pentagon, and the diamonds at its corners are gold.
import ./hexagon { Side, touches }
import ./lattice { Point }
import ./tile { Index, Tile }

// The gold diamonds are the first tiles of a patch.
pub const gold_count = 5

// The corners of the five gold diamonds when they make the upright star.
pub const star_corners: List<Point> =
  [0, 1, 2, 3, 4].flat_map(family => Tile(Point {}, family, :fat).corners)

pub fn is_gold(tile: Int) -> Bool { tile < gold_count }

// Whether the gold diamonds close up in a ring, each with a whole side against the next.
pub fn is_star(tiles: [Tile]) -> Bool {
  // Nobody wins unless the tips meet, and nobody who brings them together is refused.
  claim if has_gold(tiles) { result == (tips_meet(tiles, 0) or tips_meet(tiles, 2)) }

  tiles.size >= gold_count and (is_ring(tiles, 0) or is_ring(tiles, 2))
}

fn is_ring(tiles: [Tile], tip: Index) -> Bool {
  [0, 1, 2, 3, 4].all(tile => touches(tiles, Side { tile, index: tip }.previous(), Side {
    tile: (tile + 1) % gold_count,
    index: tip,
  }))
}

pub spec fn has_gold(tiles: [Tile]) -> Bool {
  tiles.size >= gold_count
    and every id in 0..gold_count { tiles[id].shape == :fat and tiles[id].family == id }
}

pub spec fn tips_meet(tiles: [Tile], tip: Index) -> Bool {
  every id in 0..gold_count { tiles[id].corners[tip] == tiles[0].corners[tip] }
}

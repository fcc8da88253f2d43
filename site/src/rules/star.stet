// The goal. Five lines of the grid make a pentagon, and the diamonds at its corners are gold. The
// ribbons between them close into a loop, the thread, and they're a star when that's drawn tight.
import ./hexagon { Side, touches }
import ./neighbors { ribbon_from }
import ./seams { is_rearranged }
import ./tile { Index, Tile }

// The gold diamonds are the first tiles of a patch.
pub const gold_count = 5

pub fn is_gold(tile: Int) -> Bool { tile < gold_count }

// Whether the gold diamonds close up in a ring, each with a whole side against the next.
pub fn is_star(tiles: [Tile]) -> Bool {
  // Nobody wins unless the tips meet, and nobody who brings them together is refused.
  claim if has_gold(tiles) { result == (tips_meet(tiles, 0) or tips_meet(tiles, 2)) }

  tiles.size >= gold_count and (is_ring(tiles, 0) or is_ring(tiles, 2))
}

fn is_ring(tiles: [Tile], tip: Index) -> Bool {
  [0, 1, 2, 3, 4].all(tile => touches(tiles, Side { tile, index: tip }.previous(), Side {
    tile: (tile + 1) % gold_count,
    index: tip,
  }))
}

spec fn has_gold(tiles: [Tile]) -> Bool {
  tiles.size >= gold_count
    and every id in 0..gold_count { tiles[id].shape == :fat and tiles[id].family == id }
}

// So the claim on winning covers every position of a game, and not just its first.
pub proof fn keeps_gold(tiles: [Tile], before: [Tile]) {
  require has_gold(before) and is_rearranged(tiles, before)
  claim has_gold(tiles)
}

spec fn tips_meet(tiles: [Tile], tip: Index) -> Bool {
  every id in 0..gold_count { tiles[id].corners[tip] == tiles[0].corners[tip] }
}

// The side by which the thread leaves each tile that it passes through, in order.
pub fn thread(tiles: [Tile]) -> List<Side> { [0, 1, 2, 3, 4].flat_map(gold => strand(tiles, gold)) }

// The thread from one gold diamond up to the next. It leaves by the far side if they've traded
// places, which puts a twist in the loop.
fn strand(tiles: [Tile], gold: Size) -> List<Side> {
  inward = Side { tile: gold, index: 3 }
  for start in [inward, inward.opposite()] {
    ribbon = ribbon_from(tiles, start)
    if ribbon.find_where(side => side.tile == (gold + 1) % gold_count) is some(end) {
      return ribbon[..end]
    }
  }

  panic("neighboring gold diamonds share a ribbon")
}

// The other diamonds on the thread, which keep the gold ones apart.
pub fn beads(tiles: [Tile]) -> List<Size> {
  thread(tiles).map(side => side.tile).filter(tile => not is_gold(tile))
}

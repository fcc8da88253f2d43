// The goal. Five lines of the grid make a pentagon, and the diamonds at its corners are gold. The
// ribbons between them close into a loop, the thread, and they're a star when that's drawn tight.
import ./hexagon { Side, touches }
import ./links { are_linked, finds_links, finds_neighbor, reaches, turns_round }
import ./neighbors { is_ribbon, ribbon_from }
import ./patch { Patch }
import ./posts { crosses_seam, crosses_tile, is_single_file, names_ribbon, post }
import ./seams { is_rearranged }
import ./tile { Index, Tile }

// The gold diamonds are the first tiles of a patch.
pub const gold_count = 5

type Gold = Size where it < gold_count

const golds: [Gold; 5] = [0, 1, 2, 3, 4]

pub fn is_gold(tile: Int) -> Bool { tile < gold_count }

fn next_gold(gold: Size) -> Gold { (gold + 1) % gold_count }

// Whether the gold diamonds close up in a ring, each with a whole side against the next.
pub fn is_star(tiles: [Tile]) -> Bool {
  // Nobody wins unless the tips meet, and nobody who brings them together is refused.
  claim if has_gold(tiles) { result == (tips_meet(tiles, 0) or tips_meet(tiles, 2)) }

  tiles.size >= gold_count and (is_ring(tiles, 0) or is_ring(tiles, 2))
}

fn is_ring(tiles: [Tile], tip: Index) -> Bool {
  [0, 1, 2, 3, 4].all(tile => touches(tiles, Side { tile, index: tip }.previous(), Side {
    tile: (tile + 1) % gold_count,
    index: tip,
  }))
}

spec fn has_gold(tiles: [Tile]) -> Bool {
  tiles.size >= gold_count
    and every id in 0..gold_count { tiles[id].shape == :fat and tiles[id].family == id }
}

spec fn tips_meet(tiles: [Tile], tip: Index) -> Bool {
  every id in 0..gold_count { tiles[id].corners[tip] == tiles[0].corners[tip] }
}

// Whether an unbroken ribbon joins this gold diamond to the next.
spec fn is_tied(tiles: [Tile], gold: Gold) -> Bool {
  are_linked(tiles, Side { tile: gold, index: 3 }, Side { tile: next_gold(gold), index: 2 })
}

// Whether these tiles have the five gold diamonds, and a thread that goes all the way round.
pub spec fn is_threaded(tiles: [Tile]) -> Bool {
  opaque
  has_gold(tiles) and is_single_file(tiles) and every gold: Gold { is_tied(tiles, gold) }
}

pub fn has_thread(patch: Patch) -> Bool {
  claim result == is_threaded(patch.tiles)

  tiles = patch.tiles
  tiles.size >= gold_count
    and golds.all(gold => tiles[gold].shape == :fat and tiles[gold].family == gold)
    and golds.all(gold => strand(tiles, gold) is not none)
}

spec fn is_bare(exits: [Side]) -> Bool {
  every exit in exits { is_gold(exit.tile) }
}

// Whether this gold diamond has a whole side against the next one, either way round.
spec fn is_against_next(tiles: [Tile], gold: Gold) -> Bool {
  opaque
  inward = Side { tile: gold, index: 3 }
  arrives_at_once(tiles, inward) or arrives_at_once(tiles, inward.opposite())
}

spec fn arrives_at_once(tiles: [Tile], start: Side) -> Bool {
  tiles.size >= gold_count
    and is_gold(start.tile)
    and touches(tiles, start, arrival(start).opposite())
}

// A loop of five can only close if every pair has traded places, or none has.
proof fn closes_up(tiles: [Tile]) {
  require has_gold(tiles)
  claim is_star(tiles) == every gold in 0..gold_count { is_against_next(tiles, gold) }

  unfold is_against_next(tiles, 0)
  unfold is_against_next(tiles, 1)
  unfold is_against_next(tiles, 2)
  unfold is_against_next(tiles, 3)
  unfold is_against_next(tiles, 4)
}

// The side by which the thread leaves each tile that it passes through, in order.
pub fn thread(tiles: [Tile]) -> List<Side> {
  claim if is_threaded(tiles) { is_bare(result) == is_star(tiles) }

  var exits = List<Side>()
  for gold in 0..gold_count {
    invariant if is_threaded(tiles) {
      is_bare(exits) == every done in 0..gold { is_against_next(tiles, done) }
    }

    exits.append(strand(tiles, gold) else panic("a game's tiles are always threaded"))
  }

  proof if is_threaded(tiles) { closes_up(tiles) }
  exits
}

// The thread from one gold diamond up to the next. It leaves by the far side if they've traded
// places, which puts a twist in the loop.
fn strand(tiles: [Tile], gold: Gold) -> List<Side>? {
  require gold < tiles.size
  claim if has_gold(tiles) and is_single_file(tiles) {
    (result is not none) == is_tied(tiles, gold)
  }

  claim if has_gold(tiles) and is_single_file(tiles) and result is some(exits) {
    is_bare(exits) == is_against_next(tiles, gold)
  }

  claim never panics
  claim terminates

  inward = Side { tile: gold, index: 3 }
  proof if has_gold(tiles) {
    turns_round(tiles, inward, arrival(inward))
    unfold is_against_next(tiles, gold)
    if arrives_at_once(tiles, inward.opposite()) {
      crosses_seam(tiles, arrival(inward), inward.opposite())
    }
  }

  strand_from(tiles, inward) else strand_from(tiles, inward.opposite())
}

// The side of the next gold diamond that's on the same ribbon as this one.
spec fn arrival(start: Side) -> Side {
  Side { tile: next_gold(start.tile), index: start.previous().index }
}

fn strand_from(tiles: [Tile], start: Side) -> List<Side>? {
  require start.tile < tiles.size and is_gold(start.tile) and start.index % 2 == 1
  claim if has_gold(tiles) and is_single_file(tiles) {
    (result is not none) == reaches(tiles, start, arrival(start))
  }

  claim if has_gold(tiles) and is_single_file(tiles) {
    (result is some(exits) and is_bare(exits)) == arrives_at_once(tiles, start)
  }

  ribbon = ribbon_from(tiles, start)
  proof if has_gold(tiles) and is_single_file(tiles) {
    finds_links(tiles, start, ribbon, arrival(start))
    meets_gold_once(tiles, start, ribbon)
    finds_neighbor(tiles, start, ribbon, arrival(start))
  }

  end = try ribbon.find_where(side => side.tile == next_gold(start.tile))
  ribbon[..end]
}

// Only two gold diamonds have sides of any one family.
proof fn meets_gold_once(tiles: [Tile], start: Side, ribbon: [Side]) {
  require has_gold(tiles) and is_ribbon(tiles, start, ribbon)
  require is_gold(start.tile) and start.index % 2 == 1
  claim every i in 1..ribbon.size {
    if is_gold(ribbon[i].tile) { ribbon[i] == arrival(start) }
  } by {
    names_ribbon(tiles, start)
    names_ribbon(tiles, ribbon[i])
  }
}

// So the claims on winning and on the thread cover every position of a game, and not just its
// first.
pub proof fn keeps_thread(tiles: [Tile], before: [Tile]) {
  require is_rearranged(tiles, before) and is_single_file(tiles)
  claim if is_threaded(before) { is_threaded(tiles) }
}

// The other diamonds on the thread, which keep the gold ones apart.
pub fn beads(tiles: [Tile]) -> List<Size> {
  // When the last bead has gone they're a star, and not before.
  claim if is_threaded(tiles) { result.is_empty() == is_star(tiles) }

  beads_on(thread(tiles))
}

// A twisted thread crosses itself, and the tile where it does so still has just one bead.
pub fn beads_on(exits: [Side]) -> List<Size> {
  claim every tile: Size {
    result.has(tile) == (not is_gold(tile) and any exit in exits { exit.tile == tile })
  }

  claim every later, tile in result { not result[..later].has(tile) }
  claim result.is_empty() == is_bare(exits)

  var found = List<Size>()
  for exit in exits {
    if not is_gold(exit.tile) and not found.has(exit.tile) { found.push(exit.tile) }
  }

  found
}

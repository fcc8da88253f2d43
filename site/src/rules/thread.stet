// The ribbons between the gold diamonds close into a loop, the thread, and they're a star when
// that's drawn tight.
import ./hexagon { Side, touches }
import ./links { are_linked, finds_links, finds_neighbor, reaches, turns_round }
import ./neighbors { is_ribbon, ribbon_from }
import ./patch { Patch }
import ./posts { crosses_seam, is_single_file, names_ribbon }
import ./star { gold_count, has_gold, is_gold, is_star }
import ./tile { Tile }

type Gold = Size where it < gold_count

const golds: [Gold; 5] = [0, 1, 2, 3, 4]

fn next_gold(gold: Size) -> Gold { (gold + 1) % gold_count }

// Whether an unbroken ribbon joins this gold diamond to the next.
spec fn is_tied(tiles: [Tile], gold: Gold) -> Bool {
  are_linked(tiles, Side { tile: gold, index: 3 }, Side { tile: next_gold(gold), index: 2 })
}

// Whether these tiles have the five gold diamonds, and a thread that goes all the way round.
pub spec fn is_threaded(tiles: [Tile]) -> Bool {
  opaque
  has_gold(tiles) and is_single_file(tiles) and every gold: Gold { is_tied(tiles, gold) }
}

pub fn has_thread(patch: Patch) -> Bool {
  claim result == is_threaded(patch.tiles)

  tiles = patch.tiles
  tiles.size >= gold_count
    and golds.all(gold => tiles[gold].shape == :fat and tiles[gold].family == gold)
    and golds.all(gold => strand(tiles, gold) is not none)
}

// The other diamonds on the thread, which keep the gold ones apart.
pub fn beads(tiles: [Tile]) -> List<Size> {
  // When the last bead has gone they're a star, and not before.
  claim if is_threaded(tiles) { result.is_empty() == is_star(tiles) }

  beads_on(thread(tiles))
}

// A twisted thread crosses itself, and the tile where it does so still has just one bead.
pub fn beads_on(exits: [Side]) -> List<Size> {
  claim every tile: Size {
    result.has(tile) == (not is_gold(tile) and any exit in exits { exit.tile == tile })
  }

  claim every later, tile in result { not result[..later].has(tile) }
  claim result.is_empty() == is_bare(exits)

  var found = List<Size>()
  for exit in exits {
    if not is_gold(exit.tile) and not found.has(exit.tile) { found.push(exit.tile) }
  }

  found
}

// The side by which the thread leaves each tile that it passes through, in order.
pub fn thread(tiles: [Tile]) -> List<Side> {
  claim if is_threaded(tiles) { is_bare(result) == is_star(tiles) }

  var exits = List<Side>()
  for gold in 0..gold_count {
    invariant if is_threaded(tiles) {
      is_bare(exits) == every done in 0..gold { is_against_next(tiles, done) }
    }

    exits.append(strand(tiles, gold) else panic("a game's tiles are always threaded"))
  }

  proof if is_threaded(tiles) { closes_up(tiles) }
  exits
}

// The thread from one gold diamond up to the next. It leaves by the far side if they've traded
// places, which puts a twist in the loop.
fn strand(tiles: [Tile], gold: Gold) -> List<Side>? {
  require gold < tiles.size
  claim if has_gold(tiles) and is_single_file(tiles) {
    (result is not none) == is_tied(tiles, gold)
  }

  claim if has_gold(tiles) and is_single_file(tiles) and result is some(exits) {
    is_bare(exits) == is_against_next(tiles, gold)
  }

  claim never panics
  claim terminates

  inward = Side { tile: gold, index: 3 }
  proof if has_gold(tiles) {
    turns_round(tiles, inward, arrival(inward))
    if arrives_at_once(tiles, inward.opposite()) {
      crosses_seam(tiles, arrival(inward), inward.opposite())
    }
  }

  strand_from(tiles, inward) else strand_from(tiles, inward.opposite())
}

fn strand_from(tiles: [Tile], start: Side) -> List<Side>? {
  require start.tile < tiles.size and is_gold(start.tile) and start.index % 2 == 1
  claim if has_gold(tiles) and is_single_file(tiles) {
    (result is not none) == reaches(tiles, start, arrival(start))
  }

  claim if has_gold(tiles) and is_single_file(tiles) {
    (result is some(exits) and is_bare(exits)) == arrives_at_once(tiles, start)
  }

  ribbon = ribbon_from(tiles, start)
  proof if has_gold(tiles) and is_single_file(tiles) {
    finds_links(tiles, start, ribbon, arrival(start))
    meets_gold_once(tiles, start, ribbon)
    finds_neighbor(tiles, start, ribbon, arrival(start))
  }

  end = try ribbon.find_where(side => side.tile == next_gold(start.tile))
  ribbon[..end]
}

spec fn is_bare(exits: [Side]) -> Bool {
  every exit in exits { is_gold(exit.tile) }
}

// Whether this gold diamond has a whole side against the next one, either way round.
spec fn is_against_next(tiles: [Tile], gold: Gold) -> Bool {
  opaque
  inward = Side { tile: gold, index: 3 }
  arrives_at_once(tiles, inward) or arrives_at_once(tiles, inward.opposite())
}

spec fn arrives_at_once(tiles: [Tile], start: Side) -> Bool {
  tiles.size >= gold_count
    and is_gold(start.tile)
    and touches(tiles, start, arrival(start).opposite())
}

// The side of the next gold diamond that's on the same ribbon as this one.
spec fn arrival(start: Side) -> Side {
  Side { tile: next_gold(start.tile), index: start.previous().index }
}

// A loop of five can only close if every pair has traded places, or none has.
proof fn closes_up(tiles: [Tile]) {
  require has_gold(tiles)
  claim is_star(tiles) == every gold in 0..gold_count { is_against_next(tiles, gold) }

  unfold is_against_next(tiles, 0)
  unfold is_against_next(tiles, 1)
  unfold is_against_next(tiles, 2)
  unfold is_against_next(tiles, 3)
  unfold is_against_next(tiles, 4)
}

// Only two gold diamonds have sides of any one family.
proof fn meets_gold_once(tiles: [Tile], start: Side, ribbon: [Side]) {
  require has_gold(tiles) and is_ribbon(tiles, start, ribbon)
  require is_gold(start.tile) and start.index % 2 == 1
  claim every i in 1..ribbon.size {
    if is_gold(ribbon[i].tile) { ribbon[i] == arrival(start) }
  } by {
    names_ribbon(tiles, start)
    names_ribbon(tiles, ribbon[i])
  }
}

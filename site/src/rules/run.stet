// A move, which sends a run of flips along a ribbon until it jams.
import ./hexagon { Side, Trio, is_flip, is_hexagon, is_inside_a_hexagon, touches }
import ./neighbors { across, hexagon_around, is_on_border }
import ./patch { Patch }
import ./posts { crosses_seam, farthest, is_within, post, shares_hexagons }
import ./seams { is_rearranged }
import ./tile { Tile }
import ./trades { stays_within, trades_posts }

// A move pushes a tile through one of its sides, along the ribbon that crosses that side.
pub type Move = Side

// Three ribbons cross in a hexagon, so it has six moves, and one leaves by each of its sides.
pub fn moves_from(trio: Trio) -> List<Move> {
  [trio.first, trio.second, trio.third].flat_map(spoke => [spoke.previous(), spoke])
}

// The tiles at one moment of a run, and the side that the run has reached.
pub data Waypoint { tiles: List<Tile>, front: Side }

// `front` is the side by which the ribbon leaves the last hexagon. `jam` is the tile beyond that,
// or none if the run reached the border. `trail` has the start, and a waypoint after each flip.
pub data Run { flips: List<Trio>, front: Side, jam: Size?, trail: ProofOnly<List<Waypoint>> }

spec fn is_in_a_hexagon(tiles: [Tile], tile: Int) -> Bool {
  any trio: Trio { trio.first.tile == tile and is_hexagon(tiles, trio) }
}

spec fn can_go_no_further(tiles: [Tile], run: Run) -> Bool {
  run.front.tile < tiles.size and match run.jam {
    some(jam) => jam < tiles.size
      and not is_in_a_hexagon(tiles, jam)
      and any side: Side { side.tile == jam and touches(tiles, run.front, side) }
    none => is_on_border(tiles, run.front)
  }
}

// Whether the next hexagon to flip is the one round this side. If the front is inside a hexagon,
// that's the nearer one. Only if it isn't does the run cross the next tile, to its far side.
spec fn leads_on(from: Waypoint, side: Side) -> Bool {
  Waypoint { tiles, front } = from
  if is_inside_a_hexagon(tiles, front) { return side == front }
  front.tile < tiles.size and side.tile < tiles.size and touches(tiles, front, side.opposite())
}

pub spec fn is_next_flip(from: Waypoint, trio: Trio, to: Waypoint) -> Bool {
  opaque
  leads_on(from, to.front) and trio.has_inside(to.front) and is_flip(from.tiles, trio, to.tiles)
}

spec fn is_trail(trail: [Waypoint], flips: [Trio]) -> Bool {
  trail.size == flips.size + 1
    and every i, trio in flips { is_next_flip(trail[i], trio, trail[i + 1]) }
}

// Whether the flips that `run` lists are this move's whole run, and turn `before` into `after`.
pub spec fn is_run(before: [Tile], move: Move, run: Run, after: [Tile]) -> Bool {
  run.flips.size > 0
    and is_trail(run.trail, run.flips)
    and run.trail[0] == Waypoint { tiles: before, front: move }
    and run.trail[run.flips.size] == Waypoint { tiles: after, front: run.front }
    and can_go_no_further(after, run)
}

// Whether `to` is on the same ribbon as `from`, and at least this many tiles further along.
spec fn is_ahead(to: Waypoint, from: Waypoint, tiles: Int) -> Bool {
  if from.front.tile >= from.tiles.size or to.front.tile >= to.tiles.size { return false }
  (start, end) = (post(from.tiles, from.front), post(to.tiles, to.front))
  end.ribbon == start.ribbon and end.distance >= start.distance + tiles
}

proof fn moves_ahead(from: Waypoint, trio: Trio, to: Waypoint) {
  require is_next_flip(from, trio, to)
  claim is_ahead(to, from, 1)

  unfold is_next_flip(from, trio, to)
  trades_posts(from.tiles, trio, to.tiles, to.front)
  if to.front != from.front { crosses_seam(from.tiles, from.front, to.front.opposite()) }
}

// Flips the hexagon that the move starts in, and goes on for as long as the ribbon's next tile is
// in a hexagon too. Returns none if there's no hexagon to start in.
pub fn send(edit patch: Patch, move: Move) -> Run? {
  claim is_rearranged(patch.tiles, old patch.tiles)
  claim if result is none { identical(patch, old patch) }
  claim (result is not none) == is_inside_a_hexagon(old patch.tiles, move)
  claim if result is some(run) { is_run(old patch.tiles, move, run, patch.tiles) }

  // By its coordinates, it's on the move's own ribbon all the way, and never turns back.
  claim if result is some(run) {
    every done, waypoint in run.trail { is_ahead(waypoint, run.trail[0], done) }
  }

  claim terminates

  if move.tile >= patch.tiles.size { return none }
  var front = move, flips = List<Trio>()
  var trio = try hexagon_around(patch.tiles, front)
  spec var trail: List<Waypoint> = [Waypoint { tiles: patch.tiles, front }]
  spec limit = farthest(patch.tiles, patch.tiles.size)
  loop {
    // Each flip takes the front further along, and no flip makes a ribbon longer.
    decreases limit - post(patch.tiles, trail[flips.size].front).distance
    invariant is_within(patch.tiles, limit)
    invariant is_hexagon(patch.tiles, trio) and trio.has_inside(front)
    invariant is_trail(trail, flips)
      and trail[0] == Waypoint { tiles: old patch.tiles, front: move }
    invariant trail[flips.size].tiles == patch.tiles and leads_on(trail[flips.size], front)

    patch.flip(trio)
    proof stays_within(trail[flips.size].tiles, trio, patch.tiles, limit)
    proof moves_ahead(trail[flips.size], trio, Waypoint { tiles: patch.tiles, front })
    flips.push(trio)
    spec trail += [Waypoint { tiles: patch.tiles, front }]
    entry = across(patch.tiles, front)
      else return Run { flips, front, jam: none, trail: proof_only(trail) }
    proof shares_hexagons(patch.tiles, front, entry)

    // The nearer hexagon goes first. It has the front tile in it, and so ferries that tile on.
    if hexagon_around(patch.tiles, entry) is some(nearer) {
      trio = nearer
    } else {
      trio = hexagon_around(patch.tiles, entry.opposite())
        else return Run { flips, front, jam: entry.tile, trail: proof_only(trail) }
      front = entry.opposite()
    }
  }
}

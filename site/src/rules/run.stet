// A move, which sends a run of flips along a ribbon until it jams.
import ./hexagon { Side, Trio, is_hexagon, touches }
import ./neighbors { across, hexagon_around }
import ./patch { Patch }
import ./seams { is_rearranged }
import ./tile { Tile }

// A move pushes a tile through one of its sides, along the ribbon that crosses that side.
pub type Move = Side

// Three ribbons cross in a hexagon, so it has six moves, and one leaves by each of its sides.
pub fn moves_from(trio: Trio) -> List<Move> {
  [trio.first, trio.second, trio.third].flat_map(spoke => [spoke.previous(), spoke])
}

// `front` is the side by which the ribbon leaves the last hexagon. `jam` is the tile beyond that,
// or none if the run reached the border.
pub data Run { flips: List<Trio>, front: Side, jam: Size? }

pub spec fn starts_in_a_hexagon(tiles: [Tile], move: Move) -> Bool {
  any trio: Trio {
    is_hexagon(tiles, trio) and (trio.first == move or trio.first == move.next())
  }
}

spec fn is_in_a_hexagon(tiles: [Tile], tile: Int) -> Bool {
  any trio: Trio { trio.first.tile == tile and is_hexagon(tiles, trio) }
}

spec fn can_go_no_further(tiles: [Tile], run: Run) -> Bool {
  run.front.tile < tiles.size and match run.jam {
    some(jam) => jam < tiles.size
      and not is_in_a_hexagon(tiles, jam)
      and any side: Side { side.tile == jam and touches(tiles, run.front, side) }
    none => every side: Side {
      side.tile >= tiles.size or not touches(tiles, run.front, side)
    }
  }
}

// Flips the hexagon that the move starts in, and goes on for as long as the ribbon's next tile is
// in a hexagon too. Returns none if there's no hexagon to start in.
pub fn send(edit patch: Patch, move: Move) -> Run? {
  claim is_rearranged(patch.tiles, old patch.tiles)
  claim if result is none { identical(patch, old patch) }
  claim (result is not none) == starts_in_a_hexagon(old patch.tiles, move)
  claim if result is some(run) { run.flips.size > 0 and can_go_no_further(patch.tiles, run) }

  if move.tile >= patch.tiles.size { return none }
  var front = move, flips = List<Trio>()
  var trio = try hexagon_around(patch.tiles, front)
  loop {
    invariant front.tile < patch.tiles.size and is_hexagon(patch.tiles, trio)

    patch.flip(trio)
    flips.push(trio)
    entry = across(patch.tiles, front) else return Run { flips, front, jam: none }

    // The nearer hexagon goes first. It has the front tile in it, and so ferries that tile on.
    if hexagon_around(patch.tiles, entry) is some(nearer) {
      trio = nearer
    } else {
      trio = hexagon_around(patch.tiles, entry.opposite())
        else return Run { flips, front, jam: entry.tile }
      front = entry.opposite()
    }
  }
}

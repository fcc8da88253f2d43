// Finding the tiles and the hexagons beside a tile.
import ./hexagon { Side, Trio, is_hexagon, is_inside_a_hexagon, touches }
import ./posts { crosses_seam, farthest, post }
import ./tile { Tile }

// The sides that lie against this one. In a tiling there's one, or none at the border.
fn facing(tiles: [Tile], side: Side) -> List<Side> {
  require side.tile < tiles.size
  claim every other: Side {
    result.has(other) == (other.tile < tiles.size and touches(tiles, side, other))
  }

  var found = List<Side>()
  for tile in 0..tiles.size {
    for index in 0..4 {
      if touches(tiles, side, Side { tile, index }) { found.push(Side { tile, index }) }
    }
  }

  found
}

pub fn across(tiles: [Tile], side: Side) -> Side? {
  require side.tile < tiles.size
  claim match result {
    some(other) => other.tile < tiles.size and touches(tiles, side, other)
    none => is_on_border(tiles, side)
  }

  facing(tiles, side).first()
}

pub spec fn is_on_border(tiles: [Tile], side: Side) -> Bool {
  opaque
  side.tile < tiles.size
    and every other: Side { other.tile >= tiles.size or not touches(tiles, side, other) }
}

// The hexagon whose hub is where this side starts.
pub fn hexagon_at(tiles: [Tile], first: Side) -> Trio? {
  require first.tile < tiles.size
  claim if result is some(trio) { trio.first == first and is_hexagon(tiles, trio) }
  claim if result is none {
    every trio: Trio { trio.first != first or not is_hexagon(tiles, trio) }
  }

  seconds = facing(tiles, first.previous())
  for i, second in seconds {
    invariant every tried: Trio {
      not (tried.first == first and seconds[..i].has(tried.second) and is_hexagon(tiles, tried))
    }

    thirds = facing(tiles, second.previous())
    for j, third in thirds {
      invariant every tried: Trio {
        not (tried.first == first
          and tried.second == second
          and thirds[..j].has(tried.third)
          and is_hexagon(tiles, tried))
      }

      trio = Trio { first, second, third }
      if is_hexagon(tiles, trio) { return trio }
    }
  }

  none
}

// The hexagon that has this side inside it, with a hub at either end.
pub fn hexagon_around(tiles: [Tile], side: Side) -> Trio? {
  require side.tile < tiles.size
  claim if result is some(trio) { is_hexagon(tiles, trio) and trio.has_inside(side) }
  claim (result is not none) == is_inside_a_hexagon(tiles, side)

  // A hexagon can be named from any of its spokes.
  prove every trio: Trio {
    if is_hexagon(tiles, trio) {
      is_hexagon(tiles, trio.turned()) and is_hexagon(tiles, trio.turned().turned())
    }
  }

  hexagon_at(tiles, side) else hexagon_at(tiles, side.next())
}

// Every hexagon, once each.
pub fn hexagons(tiles: [Tile]) -> List<Trio> {
  sides(tiles)
    .filter_map(side => hexagon_at(tiles, side))
    .filter(trio => trio.first.tile < min(trio.second.tile, trio.third.tile))
}

pub fn sides(tiles: [Tile]) -> List<Side> {
  claim result.size == tiles.size * 4
  claim every n, side in result { side.tile * 4 + side.index == n }

  List.filled_by(tiles.size * 4, n => Side { tile: n / 4, index: n % 4 })
}

spec fn is_path(tiles: [Tile], start: Side, exits: [Side]) -> Bool {
  start.tile < tiles.size
    and exits.first() == start
    and every i, exit in exits {
      exit.tile < tiles.size and post(tiles, exit) == post(tiles, start).advanced(i)
    }
    and every i in 1..exits.size { touches(tiles, exits[i - 1], exits[i].opposite()) }
}

pub spec fn is_ribbon(tiles: [Tile], start: Side, exits: [Side]) -> Bool {
  is_path(tiles, start, exits) and is_on_border(tiles, exits[exits.size - 1])
}

// Follows a ribbon to the border, and gives the side by which it leaves each tile, from `start` on.
pub fn ribbon_from(tiles: [Tile], start: Side) -> List<Side> {
  require start.tile < tiles.size
  claim is_ribbon(tiles, start, result)
  claim terminates

  var exits: List<Side> = [start]
  while across(tiles, exits[exits.size - 1]) is some(entry) {
    decreases farthest(tiles, tiles.size) - post(tiles, exits[exits.size - 1]).distance
    invariant is_path(tiles, start, exits)

    proof crosses_seam(tiles, exits[exits.size - 1], entry)
    exits.push(entry.opposite())
  }

  exits
}

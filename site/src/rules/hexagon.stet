// How tiles meet: side to side, and three at a time in a hexagon.
import json { Json }
import ./lattice { Point, are_parallel }
import ./tile { Index, Tile }

// One side of one tile, which is named by its position in the patch's list.
pub data Side { tile: Size, index: Index }
Side is Json

// This lets the tests write a route briefly, with each move as `Move(3, 0)`.
pub fn Side.new(tile: Size, index: Index) -> Side { Side { tile, index } }

pub fn Side.next(self) -> Side { Side { tile: @tile, index: (@index + 1) % 4 } }
pub fn Side.opposite(self) -> Side { Side { tile: @tile, index: (@index + 2) % 4 } }
pub fn Side.previous(self) -> Side { Side { tile: @tile, index: (@index + 3) % 4 } }

pub fn Side.start(self, tiles: [Tile]) -> read Point {
  require @tile < tiles.size

  tiles[@tile].corners[@index]
}

pub fn Side.end(self, tiles: [Tile]) -> read Point {
  require @tile < tiles.size

  tiles[@tile].corner(@index, 1)
}

// Whether these are the two banks of one edge.
pub fn touches(tiles: [Tile], one: Side, other: Side) -> Bool {
  require one.tile < tiles.size and other.tile < tiles.size

  one.start(tiles) == other.end(tiles) and one.end(tiles) == other.start(tiles)
}

// Three tiles, counterclockwise round the hub where they meet. Each is given by its spoke, which is
// the side of it that starts at the hub.
pub data Trio { first: Side, second: Side, third: Side }

pub fn Trio.has(self, tile: Int) -> Bool {
  tile == @first.tile or tile == @second.tile or tile == @third.tile
}

// Whether this side lies against another of the three tiles, and not on their outline.
pub spec fn Trio.has_inside(self, side: Side) -> Bool {
  @has_spoke(side) or @has_spoke(side.next())
}

spec fn Trio.has_spoke(self, side: Side) -> Bool {
  side == @first or side == @second or side == @third
}

// The same three tiles, starting from the second.
pub spec fn Trio.turned(self) -> Trio { Trio { first: @second, second: @third, third: @first } }

// The same three tiles, round the hub that a flip gives them.
pub spec fn Trio.flipped(self) -> Trio {
  Trio { first: @first.opposite(), second: @second.opposite(), third: @third.opposite() }
}

// Three diamonds form a hexagon when they close up round one corner, with room for no other.
pub fn is_hexagon(tiles: [Tile], trio: Trio) -> Bool {
  Trio { first, second, third } = trio
  first.tile < tiles.size
    and second.tile < tiles.size
    and third.tile < tiles.size
    and first.tile != second.tile
    and second.tile != third.tile
    and third.tile != first.tile
    and touches(tiles, first.previous(), second)
    and touches(tiles, second.previous(), third)
    and touches(tiles, third.previous(), first)
}

pub spec fn is_inside_a_hexagon(tiles: [Tile], side: Side) -> Bool {
  opaque
  any trio: Trio { is_hexagon(tiles, trio) and trio.has_inside(side) }
}

// Where a hexagon's tiles lie after a flip. Each slides along the spoke that it doesn't touch.
pub fn Trio.flipped_tiles(self, tiles: [Tile]) -> (Tile, Tile, Tile) {
  (slid(tiles, @first, @third), slid(tiles, @second, @first), slid(tiles, @third, @second))
}

fn slid(tiles: [Tile], side: Side, spoke: Side) -> Tile {
  claim has_slid(tiles, side, spoke, result)

  tiles[side.tile].moved(spoke.end(tiles).minus(spoke.start(tiles)))
}

pub spec fn has_slid(tiles: [Tile], side: Side, spoke: Side, tile: Tile) -> Bool {
  every index: Index {
    are_parallel(
      tiles[side.tile].corners[index],
      tile.corners[index],
      spoke.start(tiles),
      spoke.end(tiles),
    )
  }
}

// Whether `after` is `before` with this hexagon flipped, and no other tile moved.
pub spec fn is_flip(before: [Tile], trio: Trio, after: [Tile]) -> Bool {
  is_hexagon(before, trio)
    and after.size == before.size
    and has_slid(before, trio.first, trio.third, after[trio.first.tile])
    and has_slid(before, trio.second, trio.first, after[trio.second.tile])
    and has_slid(before, trio.third, trio.second, after[trio.third.tile])
    and every id in 0..after.size { after[id].is_like(before[id]) }
    and every id in 0..after.size { trio.has(id) or after[id] == before[id] }
}

pub proof fn flips_one_way(before: [Tile], trio: Trio, one: [Tile], other: [Tile]) {
  require is_flip(before, trio, one) and is_flip(before, trio, other)
  claim one == other
}

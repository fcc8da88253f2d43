// What it means to open no crack, and the proof that a flip doesn't. None of this is ever run.
import ./hexagon { Side, Trio, has_slid, is_hexagon }
import ./lattice { Point, are_parallel }
import ./links { breaks_no_ribbon }
import ./tile { Index, Tile }

// The tiles on an edge's left, less those on its right. That's 0 where two tiles meet, and 1 or -1
// along the border or along a crack.
pub spec fn exposure(tiles: [Tile], edge: (Point, Point)) -> Int {
  tiles.sum(tile => bank(tile, edge))
}

// Whether these are the same diamonds as before, with the same border and ribbons, and no new
// crack.
pub spec fn is_rearranged(tiles: [Tile], before: [Tile]) -> Bool {
  tiles.size == before.size
    and every id in 0..tiles.size { tiles[id].is_like(before[id]) }
    and every edge: (Point, Point) { exposure(tiles, edge) == exposure(before, edge) }
    and breaks_no_ribbon(tiles, before)
}

// The exposure of an edge if there were no tiles but these three.
pub spec fn outline(tiles: [Tile], trio: Trio, edge: (Point, Point)) -> Int {
  bank(tiles[trio.first.tile], edge)
    + bank(tiles[trio.second.tile], edge)
    + bank(tiles[trio.third.tile], edge)
}

// This is 1 if the tile lies along the left of the edge, -1 along its right, and otherwise 0.
pub spec fn bank(tile: Tile, edge: (Point, Point)) -> Int {
  opaque
  circuit(tile, 0, edge)
}

spec fn circuit(tile: Tile, start: Index, edge: (Point, Point)) -> Int {
  follows(tile.corner(start, 0), tile.corner(start, 1), edge)
    + follows(tile.corner(start, 1), tile.corner(start, 2), edge)
    + follows(tile.corner(start, 2), tile.corner(start, 3), edge)
    + follows(tile.corner(start, 3), tile.corner(start, 0), edge)
}

spec fn follows(start: Point, end: Point, edge: (Point, Point)) -> Int {
  (if edge == (start, end) { 1 } else { 0 }) - (if edge == (end, start) { 1 } else { 0 })
}

// A tile is a parallelogram with the same sides, whichever corner one starts from.
proof fn from_any_corner(tile: Tile, start: Index, edge: (Point, Point)) {
  claim bank(tile, edge) == circuit(tile, start, edge)
  claim are_parallel(
    tile.corner(start, 0),
    tile.corner(start, 1),
    tile.corner(start, 3),
    tile.corner(start, 2),
  )
}

// The first tile of a hexagon lands with three of its corners on the old outline.
pub proof fn lands_on_outline(tiles: [Tile], own: Side, next: Side, last: Side, moved: Tile) {
  require is_hexagon(tiles, Trio { first: own, second: next, third: last })
  require has_slid(tiles, own, last, moved)
  claim moved.corner(own.index, 0) == tiles[last.tile].corner(last.index, 1)
  claim moved.corner(own.index, 1) == tiles[last.tile].corner(last.index, 2)
  claim moved.corner(own.index, 3) == tiles[next.tile].corner(next.index, 2)
  claim are_parallel(
    moved.corner(own.index, 0),
    moved.corner(own.index, 1),
    moved.corner(own.index, 3),
    moved.corner(own.index, 2),
  )

  edge = (own.start(tiles), own.end(tiles))
  from_any_corner(tiles[next.tile], next.index, edge)
  from_any_corner(tiles[last.tile], last.index, edge)
  from_any_corner(moved, own.index, edge)
}

pub proof fn keeps_outline(
  tiles: [Tile],
  trio: Trio,
  first: Tile,
  second: Tile,
  third: Tile,
  edge: (Point, Point),
) {
  require is_hexagon(tiles, trio)
  require has_slid(tiles, trio.first, trio.third, first)
  require has_slid(tiles, trio.second, trio.first, second)
  require has_slid(tiles, trio.third, trio.second, third)
  claim bank(first, edge) + bank(second, edge) + bank(third, edge) == outline(tiles, trio, edge)

  lands_on_outline(tiles, trio.first, trio.second, trio.third, first)
  lands_on_outline(tiles, trio.second, trio.third, trio.first, second)
  lands_on_outline(tiles, trio.third, trio.first, trio.second, third)
  from_any_corner(tiles[trio.first.tile], trio.first.index, edge)
  from_any_corner(tiles[trio.second.tile], trio.second.index, edge)
  from_any_corner(tiles[trio.third.tile], trio.third.index, edge)
  from_any_corner(first, trio.first.index, edge)
  from_any_corner(second, trio.second.index, edge)
  from_any_corner(third, trio.third.index, edge)

  // The three tiles meet again at a new hub.
  prove first.corner(trio.first.index, 2) == second.corner(trio.second.index, 2)
  prove first.corner(trio.first.index, 2) == third.corner(trio.third.index, 2)
}

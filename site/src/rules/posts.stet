// Where a side lies among the ribbons. Its coordinates say which ribbon crosses it and how far
// along, so claims can speak of a ribbon without following it from tile to tile, as the code does.
import ./hexagon { Side, Trio, is_hexagon, is_inside_a_hexagon, touches }
import ./lattice { Family, Point }
import ./neighbors { sides }
import ./tile { Tile, second_family }

// A line of the grid, followed one way. Each side that it leaves a tile by is a step of this
// family, from one value of that coordinate to the next.
pub data Ribbon { family: Family, from: Int, to: Int }

// A place on a ribbon. The distance grows by one with each tile.
pub spec data Post { ribbon: Ribbon, distance: Int }

pub spec fn Post.advanced(self, tiles: Int) -> Post {
  Post { ribbon: @ribbon, distance: @distance + tiles }
}

// The same place, for someone who's going the other way.
pub spec fn Post.reversed(self) -> Post {
  Post {
    ribbon: Ribbon { family: @ribbon.family, from: @ribbon.to, to: @ribbon.from },
    distance: -@distance,
  }
}

pub spec fn post(tiles: [Tile], side: Side) -> Post {
  require side.tile < tiles.size

  post_between(side.start(tiles), side.end(tiles))
}

spec fn post_between(start: Point, end: Point) -> Post {
  opaque
  ribbon = ribbon_between(start, end)
  steps = steps_left(start, ribbon.family)
  Post { ribbon, distance: if ribbon.from < ribbon.to { -steps } else { steps } }
}

// Two of the other families point to the left of this one, and two to its right.
spec fn steps_left(point: Point, family: Family) -> Int {
  Point { a, b, c, d, e } = point
  match family {
    0 => b + c - d - e
    1 => c + d - e - a
    2 => d + e - a - b
    3 => e + a - b - c
    else => a + b - c - d
  }
}

fn ribbon_between(start: Point, end: Point) -> Ribbon {
  if start.a != end.a { return Ribbon { family: 0, from: start.a, to: end.a } }
  if start.b != end.b { return Ribbon { family: 1, from: start.b, to: end.b } }
  if start.c != end.c { return Ribbon { family: 2, from: start.c, to: end.c } }
  if start.d != end.d { return Ribbon { family: 3, from: start.d, to: end.d } }
  Ribbon { family: 4, from: start.e, to: end.e }
}

// Whether no two tiles are ever at the same place on a ribbon.
pub spec fn is_single_file(tiles: [Tile]) -> Bool {
  every one: Side {
    every other: Side {
      if one.tile < tiles.size and other.tile < tiles.size and one != other {
        post(tiles, one) != post(tiles, other)
      }
    }
  }
}

// The check that every new patch has to pass.
pub fn has_shared_post(tiles: [Tile]) -> Bool {
  claim result == not is_single_file(tiles)

  var holders = Map<(Ribbon, Int), Side>()
  all = sides(tiles)
  for done, side in all {
    invariant every key, holder in holders {
      holder.tile * 4 + holder.index < done
        and post(tiles, holder) == Post { ribbon: key.0, distance: key.1 }
    }

    invariant every earlier: Side {
      if earlier.tile * 4 + earlier.index < done {
        holders.get((post(tiles, earlier).ribbon, post(tiles, earlier).distance)) == earlier
      }
    }

    measured = measure(side.start(tiles), side.end(tiles))
    if holders.has(measured) { return true }
    holders[measured] = side
  }

  false
}

fn measure(start: Point, end: Point) -> (Ribbon, Int) {
  claim post_between(start, end) == Post { ribbon: result.0, distance: result.1 }

  ribbon = ribbon_between(start, end)
  (at, family) = ([start.a, start.b, start.c, start.d, start.e], ribbon.family)
  steps = at[(family + 1) % 5] + at[(family + 2) % 5] - at[(family + 3) % 5] - at[(family + 4) % 5]
  (ribbon, if ribbon.from < ribbon.to { -steps } else { steps })
}

// Whether no ribbon goes on beyond this distance.
pub spec fn is_within(tiles: [Tile], limit: Int) -> Bool {
  every side: Side {
    side.tile >= tiles.size or post(tiles, side).distance <= limit
  }
}

// The greatest distance among the first `count` tiles.
pub spec fn farthest(tiles: [Tile], count: Size) -> Int {
  opaque

  require count <= tiles.size
  claim every side: Side { side.tile >= count or post(tiles, side).distance <= result }

  if count == 0 { return 0 }
  side = Side { tile: count - 1, index: 0 }
  along = max(post(tiles, side).distance, post(tiles, side.opposite()).distance)
  across = max(post(tiles, side.next()).distance, post(tiles, side.previous()).distance)
  max(farthest(tiles, count - 1), max(along, across))
}

pub proof fn crosses_tile(tiles: [Tile], side: Side) {
  require side.tile < tiles.size
  claim post_between(side.end(tiles), side.start(tiles)) == post(tiles, side).reversed()
  claim post(tiles, side.opposite()) == post(tiles, side).reversed().advanced(1)

  cases side.index, tiles[side.tile].family, tiles[side.tile].shape
}

// A tile's own two families name the ribbons that cross it.
pub proof fn names_ribbon(tiles: [Tile], side: Side) {
  require side.tile < tiles.size

  (tile, ribbon) = (tiles[side.tile], post(tiles, side).ribbon)
  claim ribbon.family
    == if side.index % 2 == 0 { tile.family } else { second_family(tile.family, tile.shape) }
  claim ribbon.to - ribbon.from == if side.index < 2 { 1 } else { -1 }
}

pub proof fn crosses_seam(tiles: [Tile], exit: Side, entry: Side) {
  require exit.tile < tiles.size and entry.tile < tiles.size and touches(tiles, exit, entry)
  claim post(tiles, entry) == post(tiles, exit).reversed()
  claim post(tiles, entry.opposite()) == post(tiles, exit).advanced(1)

  crosses_tile(tiles, entry)
}

// A side has at most one other against it.
pub proof fn faces_one(tiles: [Tile], side: Side, one: Side, other: Side) {
  require is_single_file(tiles)
  require side.tile < tiles.size and one.tile < tiles.size and other.tile < tiles.size
  claim if touches(tiles, side, one) and touches(tiles, side, other) { one == other }
}

// If one bank of an edge is inside a hexagon, so is the other.
pub proof fn shares_hexagons(tiles: [Tile], one: Side, other: Side) {
  require is_single_file(tiles)
  require one.tile < tiles.size and other.tile < tiles.size and touches(tiles, one, other)
  claim is_inside_a_hexagon(tiles, one) == is_inside_a_hexagon(tiles, other)

  prove every trio: Trio {
    if is_hexagon(tiles, trio) { trio.has_inside(one) == trio.has_inside(other) }
  } by {
    faces_inside(tiles, trio, one, other)
  }
}

pub proof fn faces_inside(tiles: [Tile], trio: Trio, one: Side, other: Side) {
  require is_single_file(tiles) and is_hexagon(tiles, trio)
  require one.tile < tiles.size and other.tile < tiles.size and touches(tiles, one, other)
  claim if trio.has_inside(one) { trio.has_inside(other) }

  Trio { first, second, third } = trio
  faces_one(tiles, one, other, first)
  faces_one(tiles, one, other, second)
  faces_one(tiles, one, other, third)
  faces_one(tiles, one, other, first.previous())
  faces_one(tiles, one, other, second.previous())
  faces_one(tiles, one, other, third.previous())
}

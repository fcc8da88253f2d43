import random
import ../puzzles { Puzzle }
import ../solver/compass { Compass }
import ../solver/weave { slot_of }
import ./neighbors { hexagons, ribbon_from, sides }
import ./patch { Patch }
import ./pentagrid { Pentagrid }

// The knots, the hexagons that are knots, and all the hexagons.
fn census(number: Int) -> (Int, Int, Int) {
  tiles = Puzzle(number).patch().tiles
  all = hexagons(tiles)
  (count_knots(tiles), all.count(trio => is_knotted(tiles, trio)), all.size)
}

test census {
  1  => (1, 1, 19)
  4  => (10, 5, 30)
  9  => (35, 9, 56)
  12 => (64, 14, 98)
}

// A ribbon that has been followed from border to border, and one edge that it crosses.
data Band { tiles: Set<Int>, edge: (Point, Point) }

fn bands(tiles: [Tile]) -> List<Band> {
  var found = List<Band>()
  for side in sides(tiles) {
    if side.index >= 2 or ribbon_from(tiles, side.opposite()).size > 1 { continue }
    found.push(Band {
      tiles: Set.of(ribbon_from(tiles, side).map(exit => Int(exit.tile))),
      edge: (side.start(tiles), side.end(tiles)),
    })
  }

  found
}

fn Band.crosses(self, other: Band) -> Bool {
  for tile in @tiles {
    if other.tiles.has(tile) { return true }
  }

  false
}

fn Band.has_on_left(self, point: Point) -> Bool {
  (start, end) = (point.minus(@edge.0), point.minus(@edge.1))
  [start.a, start.b, start.c, start.d, start.e].sum(steps => steps.abs())
    < [end.a, end.b, end.c, end.d, end.e].sum(steps => steps.abs())
}

// The knots, as README.md defines them. Ribbons leave room for a corner if some corner that's in
// the patch now lies on the same side of each of them.
fn knots_by_room(tiles: [Tile]) -> Int {
  all = bands(tiles)
  present = tiles.flat_map(tile => tile.corners)
  wanted = [0, 1, 2, 3, 4].flat_map(family => Tile(Point {}, family, :fat).corners)
  lefts = all.map(band => (present + wanted).map(point => band.has_on_left(point)))
  var count = 0
  for a in 0..all.size {
    for b in 0..a {
      for c in 0..b {
        if not (all[a].crosses(all[b]) and all[b].crosses(all[c]) and all[c].crosses(all[a])) {
          continue
        }

        rooms = List.filled_by(lefts[a].size, i => (lefts[a][i], lefts[b][i], lefts[c][i]))
        if rooms[present.size..].any(room => not rooms[..present.size].has(room)) { count += 1 }
      }
    }
  }

  count
}

fn is_upright(tiles: [Tile]) -> Bool { tiles[..5].all(tile => tile.corners[0] == Point {}) }

test "the knots are right in all 62 tilings of a decagon, and only the upright star has none" {
  var found: List<Patch> = [Pentagrid { offsets: [20, 20, 20, 20, 20] }.patch(1.4)], at = 0
  while at < found.size {
    tiles = copy found[at].tiles
    expect count_knots(tiles) == knots_by_room(tiles)
    expect (count_knots(tiles) == 0) == is_upright(tiles)
    for trio in hexagons(tiles) {
      var next = copy found[at]
      next.flip(trio)
      if not found.has(next) { found.push(next) }
    }

    at += 1
  }

  expect found.size == 62
}

test "a flip changes the knots just as the search says, and they last until the star is made" {
  set_time_limit(120s)
  number = each(1, 2, 3, 4, 6, 7, 9, 12, 13, 33, 1234)
  var patch = Puzzle(number).patch(), rng = random.new(number)
  compass = Compass(patch.tiles)
  for done in 0..120 {
    (before, all) = (count_knots(patch.tiles), hexagons(patch.tiles))
    expect (before == 0) == is_upright(patch.tiles)
    if done % 40 == 0 { expect before == knots_by_room(patch.tiles) }

    // The first flips wander, and the later ones make for the star.
    knotted = all.filter(trio => is_knotted(patch.tiles, trio))
    trio = rng.choice(if done < 40 or knotted.is_empty() { all } else { knotted })
      else panic("there's no hexagon")
    gain = compass.gain((slot_of(trio.first), slot_of(trio.second), slot_of(trio.third)))
    patch.flip(trio)
    expect count_knots(patch.tiles) == before - gain and knotted.has(trio) == (gain == 1)
  }
}

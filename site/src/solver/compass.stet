// Tells whether a flip helps. It carries a hub across three lines of the grid, into a region that
// those lines left no room for before. If a corner of the star belongs in that region, then there
// can be no star until that flip is made. Such a needed flip is one that undoes a knot, and its
// reverse ties one. rules/knots.stet counts them in its own way, and its tests compare the two.
import ../rules/lattice { Point }
import ../rules/neighbors { sides }
import ../rules/star { star_corners }
import ../rules/tile { Tile }
import ./weave { Spokes, reversed }

// For each slot, `ahead` has a bit for each corner of the star that its side points toward. A side
// always crosses the same line, so that doesn't change as its tile moves.
pub type Compass { ahead: List<u32> }

pub fn Compass.new(tiles: [Tile]) -> Compass {
  Compass {
    ahead: sides(tiles).map(side => goals_ahead(side.start(tiles), side.end(tiles), star_corners)),
  }
}

// This is 1 for a flip that undoes a knot, -1 for one that ties a knot, or else 0.
pub fn Compass.gain(self, flip: Spokes) -> Int {
  if @is_needed(flip) { 1 } else if @is_needed(reversed(flip)) { -1 } else { 0 }
}

fn Compass.is_needed(self, flip: Spokes) -> Bool {
  (@ahead[flip.0] & @ahead[flip.1] & @ahead[flip.2]) != 0
}

fn goals_ahead(start: Point, end: Point, goals: [Point]) -> u32 {
  var bits = u32(0)
  for i, goal in goals {
    if steps_between(end, goal) < steps_between(start, goal) { bits |= u32(1) << i }
  }

  bits
}

fn steps_between(one: Point, other: Point) -> Int {
  Point { a, b, c, d, e } = one.minus(other)
  a.abs() + b.abs() + c.abs() + d.abs() + e.abs()
}

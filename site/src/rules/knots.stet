// What stands between a patch and the upright star. Three ribbons that all cross each other enclose
// a triangle, and then no corner of any tile can be outside all three of its sides. If a corner of
// the star belongs there, the three tiles where they cross are a knot.
import ./hexagon { Trio }
import ./lattice { Family, Point }
import ./star { star_corners }
import ./tile { Tile, second_family }

// The line of the grid that a ribbon follows. It runs between the corners that have `level` steps
// of its family, and those that have one more.
pub data Line { family: Family, level: Int }

pub fn Line.separates(self, one: Point, other: Point) -> Bool {
  (one.steps_of(@family) > @level) != (other.steps_of(@family) > @level)
}

// The two ribbons that cross in a tile. They're the same two wherever it goes.
pub data Crossing { one: Line, other: Line }

pub fn crossing_in(tile: Tile) -> Crossing {
  second = second_family(tile.family, tile.shape)
  Crossing {
    one: Line { family: tile.family, level: tile.corners[0].steps_of(tile.family) },
    other: Line { family: second, level: tile.corners[0].steps_of(second) },
  }
}

pub fn Crossing.has(self, line: Line) -> Bool { line == @one or line == @other }

pub fn Crossing.shared_with(self, crossing: Crossing) -> Line? {
  if crossing.has(@one) { @one } else if crossing.has(@other) { @other } else { none }
}

// If these are where three ribbons cross each other, this gives the one that misses each of them.
pub fn far_sides(first: Crossing, second: Crossing, third: Crossing) -> (Line, Line, Line)? {
  (a, b, c) =
    (try second.shared_with(third), try third.shared_with(first), try first.shared_with(second))
  if first.has(a) or second.has(b) or third.has(c) { none } else { (a, b, c) }
}

// Three tiles, by their positions in the patch's list.
pub type Triple = (Size, Size, Size)

pub fn is_knot(tiles: [Tile], triple: Triple) -> Bool {
  (first, second, third) = (tiles[triple.0], tiles[triple.1], tiles[triple.2])
  (a, b, c) =
    far_sides(crossing_in(first), crossing_in(second), crossing_in(third)) else return false
  star_corners.any(
    corner => a.separates(first.corners[0], corner)
      and b.separates(second.corners[0], corner)
      and c.separates(third.corners[0], corner)
  )
}

pub fn is_knotted(tiles: [Tile], hexagon: Trio) -> Bool {
  is_knot(tiles, (hexagon.first.tile, hexagon.second.tile, hexagon.third.tile))
}

pub fn count_knots(tiles: [Tile]) -> Size {
  triangles(tiles.map(crossing_in)).count(triple => is_knot(tiles, triple))
}

pub spec fn is_triangle(crossings: [Crossing], triple: Triple) -> Bool {
  triple.0 < triple.1 < triple.2 < crossings.size
    and far_sides(crossings[triple.0], crossings[triple.1], crossings[triple.2]) is not none
}

spec fn lists_up_to(found: [Triple], crossings: [Crossing], next: Triple) -> Bool {
  every triple: Triple {
    found.has(triple) == (is_triangle(crossings, triple) and comes_before(triple, next))
  } and every later, triple in found { not found[..later].has(triple) }
}

spec fn comes_before(one: Triple, other: Triple) -> Bool {
  one.2 < other.2
    or (one.2 == other.2 and (one.1 < other.1 or (one.1 == other.1 and one.0 < other.0)))
}

// Wherever three ribbons all cross each other, once each.
pub fn triangles(crossings: [Crossing]) -> List<Triple> {
  claim every triple: Triple { result.has(triple) == is_triangle(crossings, triple) }
  claim every later, triple in result { not result[..later].has(triple) }

  var found = List<Triple>()
  for third in 0..crossings.size {
    for second in 0..third {
      invariant lists_up_to(found, crossings, (0, second, third))

      if crossings[second].shared_with(crossings[third]) is none { continue }
      for first in 0..second {
        invariant lists_up_to(found, crossings, (first, second, third))

        if far_sides(crossings[first], crossings[second], crossings[third]) is not none {
          found.push((first, second, third))
        }
      }
    }
  }

  found
}

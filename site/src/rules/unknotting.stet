// What a flip does to the knots: it ties or undoes its own hexagon's, and no other. None of this is
// ever run.
import ./hexagon { Side, Trio, is_flip, is_hexagon }
import ./knots {
  Line, Triple, count_knots, crossing_in, far_sides, is_knot, is_knotted, is_triangle, triangles,
}
import ./lattice { Point, leads_to, step }
import ./star { star_corners }
import ./tile { Tile }

// Whether no two ribbons cross each other twice, as no two straight lines do.
pub spec fn crosses_once(tiles: [Tile]) -> Bool {
  every i in 0..tiles.size {
    every j in 0..tiles.size {
      i == j
        or not (crossing_in(tiles[i]).has(crossing_in(tiles[j]).one)
          and crossing_in(tiles[i]).has(crossing_in(tiles[j]).other))
    }
  }
}

pub proof fn changes_one_knot(before: [Tile], trio: Trio, after: [Tile]) {
  require is_flip(before, trio, after) and crosses_once(before)
  require count_knots(before) returns _ and count_knots(after) returns _
  claim crosses_once(after)

  // The count changes by one at most, and falls just when the hexagon is lit.
  claim -1 <= count_knots(after) - count_knots(before) <= 1
  claim (count_knots(after) == count_knots(before) - 1) == is_knotted(before, trio)

  keeps_crossings(before, trio, after)
  all = triangles(before.map(crossing_in))
  own = in_order(trio)
  flips_own(before, trio, after)
  names_own(before, trio)
  names_own(after, trio)
  is_own_triangle(before, trio)
  prove all.has(own)
  at = all.find(own) else 0
  prove every i, triple in all { i == at or is_knot(before, triple) == is_knot(after, triple) } by {
    prove all.has(triple)
    if triple != own { leaves_alone(before, trio, after, triple) }
  }

  count_differs_at(all, at, triple => is_knot(before, triple), triple => is_knot(after, triple))
  prove count_knots(before) - Int(is_knotted(before, trio))
    == count_knots(after) - Int(is_knotted(after, trio))
}

spec fn in_order(trio: Trio) -> Triple {
  (a, b, c) = (trio.first.tile, trio.second.tile, trio.third.tile)
  (min(a, min(b, c)), max(min(a, b), min(max(a, b), c)), max(a, max(b, c)))
}

// The ribbon that crosses this side.
spec fn line_at(tiles: [Tile], side: Side) -> Line {
  crossing = crossing_in(tiles[side.tile])
  if side.index % 2 == 0 { crossing.one } else { crossing.other }
}

proof fn steps_across(tiles: [Tile], side: Side) {
  require side.tile < tiles.size

  (line, start, end) = (line_at(tiles, side), side.start(tiles), side.end(tiles))
  claim if side.index < 2 {
    leads_to(start, step(line.family), end)
  } else {
    leads_to(end, step(line.family), start)
  }

  claim line.level == (if side.index < 2 { start } else { end }).steps_of(line.family)
}

// Each of a hexagon's tiles has the ribbons of its own spoke and the next.
proof fn shares_line(tiles: [Tile], trio: Trio) {
  require is_hexagon(tiles, trio)
  claim line_at(tiles, trio.first.previous()) == line_at(tiles, trio.second)
  claim line_at(tiles, trio.first).family != line_at(tiles, trio.second).family

  steps_across(tiles, trio.first.previous())
  steps_across(tiles, trio.second)
}

// A flip takes a tile across the third ribbon, and no other.
proof fn slides_across(before: [Tile], trio: Trio, after: [Tile]) {
  require is_flip(before, trio, after)

  (was, now) = (before[trio.first.tile], after[trio.first.tile])
  claim crossing_in(now) == crossing_in(was)
  claim every line: Line {
    line.separates(was.corners[0], now.corners[0]) == (line == line_at(before, trio.third))
  }

  shares_line(before, trio)
  shares_line(before, trio.turned())
  shares_line(before, trio.turned().turned())
  steps_across(before, trio.third)
}

proof fn keeps_crossings(before: [Tile], trio: Trio, after: [Tile]) {
  require is_flip(before, trio, after)
  claim after.map(crossing_in) == before.map(crossing_in)
  claim every id in 0..after.size { crossing_in(after[id]) == crossing_in(before[id]) }

  slides_across(before, trio, after)
  slides_across(before, trio.turned(), after)
  slides_across(before, trio.turned().turned(), after)
}

// Whether the three ribbons that cross at these tiles leave no room for this corner.
spec fn shuts_out(tiles: [Tile], triple: Triple, corner: Point) -> Bool {
  opaque
  (first, second, third) = (tiles[triple.0], tiles[triple.1], tiles[triple.2])
  far_sides(crossing_in(first), crossing_in(second), crossing_in(third)) is some((a, b, c))
    and a.separates(first.corners[0], corner)
    and b.separates(second.corners[0], corner)
    and c.separates(third.corners[0], corner)
}

proof fn by_corners(tiles: [Tile], triple: Triple) {
  require triple.0 < tiles.size and triple.1 < tiles.size and triple.2 < tiles.size
  claim is_knot(tiles, triple) == any corner in star_corners { shuts_out(tiles, triple, corner) }
}

spec fn as_named(trio: Trio) -> Triple { (trio.first.tile, trio.second.tile, trio.third.tile) }

proof fn is_own_triangle(tiles: [Tile], trio: Trio) {
  require is_hexagon(tiles, trio)
  claim is_triangle(tiles.map(crossing_in), in_order(trio))

  shares_lines(tiles, trio)
}

proof fn any_order(tiles: [Tile], a: Size, b: Size, c: Size, corner: Point) {
  require a < tiles.size and b < tiles.size and c < tiles.size
  claim shuts_out(tiles, (a, b, c), corner) == shuts_out(tiles, (b, c, a), corner)
  claim shuts_out(tiles, (a, b, c), corner) == shuts_out(tiles, (b, a, c), corner)

  unfold shuts_out(tiles, (a, b, c), corner)
  unfold shuts_out(tiles, (b, c, a), corner)
  unfold shuts_out(tiles, (b, a, c), corner)
}

proof fn shares_lines(tiles: [Tile], trio: Trio) {
  require is_hexagon(tiles, trio)
  claim far_sides(
    crossing_in(tiles[trio.first.tile]),
    crossing_in(tiles[trio.second.tile]),
    crossing_in(tiles[trio.third.tile]),
  ) == some((line_at(tiles, trio.third), line_at(tiles, trio.first), line_at(tiles, trio.second)))

  shares_line(tiles, trio)
  shares_line(tiles, trio.turned())
  shares_line(tiles, trio.turned().turned())
}

// Whether the spoke's ribbon passes between the hub and this corner.
spec fn points_to(tiles: [Tile], spoke: Side, corner: Point) -> Bool {
  line = line_at(tiles, spoke)
  (corner.steps_of(line.family) > line.level) == (spoke.index < 2)
}

proof fn keeps_off(tiles: [Tile], trio: Trio, corner: Point) {
  require is_hexagon(tiles, trio)
  claim line_at(tiles, trio.third).separates(tiles[trio.first.tile].corners[0], corner)
    == points_to(tiles, trio.third, corner)

  shares_line(tiles, trio)
  shares_line(tiles, trio.turned())
  shares_line(tiles, trio.turned().turned())
  steps_across(tiles, trio.third)
}

// The star's corners are all in one tiling, so they can't need a hexagon both ways round.
proof fn has_one_way(tiles: [Tile], trio: Trio, ahead: Point, behind: Point) {
  require is_hexagon(tiles, trio) and star_corners.has(ahead) and star_corners.has(behind)
  claim not every spoke in [trio.first, trio.second, trio.third] {
    points_to(tiles, spoke, ahead) and not points_to(tiles, spoke, behind)
  }

  shares_line(tiles, trio)
  shares_line(tiles, trio.turned())
  shares_line(tiles, trio.turned().turned())
}

proof fn undoes_own(before: [Tile], trio: Trio, after: [Tile], one: Point, other: Point) {
  require is_flip(before, trio, after) and star_corners.has(one) and star_corners.has(other)
  claim not (shuts_out(before, as_named(trio), one) and shuts_out(after, as_named(trio), other))

  shares_lines(before, trio)
  slides_across(before, trio, after)
  slides_across(before, trio.turned(), after)
  slides_across(before, trio.turned().turned(), after)
  keeps_off(before, trio, one)
  keeps_off(before, trio.turned(), one)
  keeps_off(before, trio.turned().turned(), one)
  keeps_off(before, trio, other)
  keeps_off(before, trio.turned(), other)
  keeps_off(before, trio.turned().turned(), other)
  has_one_way(before, trio, one, other)
}

// A tile stays on its side of the ribbon that two others share, unless the three of them flip.
proof fn stays_put(before: [Tile], trio: Trio, after: [Tile], triple: Triple, corner: Point) {
  require is_flip(before, trio, after) and crosses_once(before)
  require triple.0 < before.size and triple.1 < before.size and triple.2 < before.size
  require not (trio.has(triple.0) and trio.has(triple.1) and trio.has(triple.2))

  (was, now) = (before[triple.0], after[triple.0])
  claim if far_sides(crossing_in(was), crossing_in(before[triple.1]), crossing_in(before[triple.2]))
      is some((line, _, _)) {
    line.separates(was.corners[0], corner) == line.separates(now.corners[0], corner)
  }

  shares_line(before, trio)
  shares_line(before, trio.turned())
  shares_line(before, trio.turned().turned())
  slides_across(before, trio, after)
  slides_across(before, trio.turned(), after)
  slides_across(before, trio.turned().turned(), after)
}

proof fn leaves_alone(before: [Tile], trio: Trio, after: [Tile], triple: Triple) {
  require is_flip(before, trio, after) and crosses_once(before)
  require triple.0 < triple.1 < triple.2 < before.size and triple != in_order(trio)
  claim is_knot(before, triple) == is_knot(after, triple)

  prove every corner: Point {
    shuts_out(before, triple, corner) == shuts_out(after, triple, corner)
  } by {
    keeps_crossings(before, trio, after)
    stays_put(before, trio, after, triple, corner)
    stays_put(before, trio, after, (triple.1, triple.2, triple.0), corner)
    stays_put(before, trio, after, (triple.2, triple.0, triple.1), corner)
  }

  by_corners(before, triple)
  by_corners(after, triple)
}

proof fn names_own(tiles: [Tile], trio: Trio) {
  require trio.first.tile < tiles.size
    and trio.second.tile < tiles.size
    and trio.third.tile < tiles.size
  claim is_knot(tiles, in_order(trio)) == is_knotted(tiles, trio)

  prove every corner: Point {
    shuts_out(tiles, in_order(trio), corner) == shuts_out(tiles, as_named(trio), corner)
  } by {
    (a, b, c) = as_named(trio)
    any_order(tiles, a, b, c, corner)
    any_order(tiles, b, c, a, corner)
    any_order(tiles, c, a, b, corner)
  }

  by_corners(tiles, in_order(trio))
  by_corners(tiles, as_named(trio))
}

proof fn flips_own(before: [Tile], trio: Trio, after: [Tile]) {
  require is_flip(before, trio, after)
  claim not (is_knotted(before, trio) and is_knotted(after, trio))

  prove every one in star_corners {
    every other in star_corners {
      not (shuts_out(before, as_named(trio), one) and shuts_out(after, as_named(trio), other))
    }
  } by {
    undoes_own(before, trio, after, one, other)
  }

  by_corners(before, as_named(trio))
  by_corners(after, as_named(trio))
}

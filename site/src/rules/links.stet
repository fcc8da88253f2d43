// What it means for a ribbon to be unbroken, and the proof that no flip breaks one. None of this is
// ever run.
import ./hexagon { Side, Trio, is_flip, is_hexagon, touches }
import ./neighbors { is_on_border, is_ribbon }
import ./posts { Post, crosses_seam, crosses_tile, faces_inside, is_single_file, post }
import ./seams { lands_on_outline }
import ./tile { Tile }
import ./trades { partner, trades_posts }

// Whether a ribbon passes from one tile into another at this post.
pub spec fn is_seam(tiles: [Tile], place: Post) -> Bool {
  opaque
  any exit: Side {
    any entry: Side {
      exit.tile < tiles.size
        and entry.tile < tiles.size
        and touches(tiles, exit, entry)
        and post(tiles, exit) == place
    }
  }
}

// Whether these sides are on one ribbon, with no gap in it between them.
pub spec fn are_linked(tiles: [Tile], one: Side, other: Side) -> Bool {
  opaque
  if one.tile >= tiles.size or other.tile >= tiles.size { return false }
  (start, end) = (post(tiles, one), post(tiles, other))
  start.ribbon == end.ribbon
    and every distance in min(start.distance, end.distance)..max(start.distance, end.distance) {
      is_seam(tiles, Post { ribbon: start.ribbon, distance })
    }
}

// Whether the ribbon that leaves by `start` comes to `side`.
pub spec fn reaches(tiles: [Tile], start: Side, side: Side) -> Bool {
  require start.tile < tiles.size and side.tile < tiles.size

  are_linked(tiles, start, side) and post(tiles, start).distance <= post(tiles, side).distance
}

pub spec fn breaks_no_ribbon(tiles: [Tile], before: [Tile]) -> Bool {
  every one: Side {
    every other: Side {
      if are_linked(before, one, other) { are_linked(tiles, one, other) }
    }
  }
}

// Following a ribbon finds just the sides ahead that are linked to its start.
pub proof fn finds_links(tiles: [Tile], start: Side, exits: [Side], side: Side) {
  require is_single_file(tiles) and is_ribbon(tiles, start, exits) and side.tile < tiles.size
  claim exits.has(side) == reaches(tiles, start, side)

  ahead = post(tiles, side).distance - post(tiles, start).distance
  (first, last) = (post(tiles, start), post(tiles, exits[exits.size - 1]))
  border_is_no_seam(tiles, exits[exits.size - 1])
  prove every distance in first.distance..last.distance {
    is_seam(tiles, Post { ribbon: first.ribbon, distance })
  } by {
    makes_seam(
      tiles,
      exits[distance - first.distance],
      exits[distance - first.distance + 1].opposite(),
    )
  }

  if 0 <= ahead < exits.size and post(tiles, side).ribbon == first.ribbon {
    prove exits[ahead] == side
  }
}

pub proof fn finds_neighbor(tiles: [Tile], start: Side, exits: [Side], side: Side) {
  require is_single_file(tiles) and is_ribbon(tiles, start, exits) and side.tile < tiles.size
  claim (exits.get(1) == side) == touches(tiles, start, side.opposite())

  if touches(tiles, start, side.opposite()) { crosses_seam(tiles, start, side.opposite()) }
}

// A ribbon that's unbroken one way is unbroken the other way too.
pub proof fn turns_round(tiles: [Tile], one: Side, other: Side) {
  require one.tile < tiles.size and other.tile < tiles.size
  claim are_linked(tiles, one, other)
    == (reaches(tiles, one, other) or reaches(tiles, one.opposite(), other.opposite()))

  crosses_tile(tiles, one)
  crosses_tile(tiles, other)
  if are_linked(tiles, one, other) { links_back(tiles, one, other) }
}

proof fn links_back(tiles: [Tile], one: Side, other: Side) {
  require are_linked(tiles, one, other)
  claim are_linked(tiles, one.opposite(), other.opposite())

  crosses_tile(tiles, one)
  crosses_tile(tiles, other)
  (start, end) = (post(tiles, one.opposite()), post(tiles, other.opposite()))
  prove every distance in min(start.distance, end.distance)..max(start.distance, end.distance) {
    is_seam(tiles, Post { ribbon: start.ribbon, distance })
  } by {
    seam_goes_both_ways(tiles, Post { ribbon: post(tiles, one).ribbon, distance: -distance })
  }
}

proof fn seam_goes_both_ways(tiles: [Tile], place: Post) {
  claim if is_seam(tiles, place) { is_seam(tiles, place.reversed()) }

  prove every exit: Side {
    every entry: Side {
      if exit.tile < tiles.size and entry.tile < tiles.size and touches(tiles, exit, entry) {
        is_seam(tiles, post(tiles, exit).reversed())
      }
    }
  } by {
    makes_seam(tiles, exit, entry)
  }
}

proof fn border_is_no_seam(tiles: [Tile], side: Side) {
  require is_single_file(tiles) and side.tile < tiles.size and is_on_border(tiles, side)
  claim not is_seam(tiles, post(tiles, side))
}

pub proof fn keeps_links(before: [Tile], trio: Trio, after: [Tile]) {
  require is_flip(before, trio, after) and is_single_file(before)
  claim breaks_no_ribbon(after, before)

  prove every one: Side {
    every other: Side {
      if are_linked(before, one, other) { are_linked(after, one, other) }
    }
  } by {
    keeps_link(before, trio, after, one, other)
  }
}

// Every seam stays where it was, and a side only ever moves across one.
proof fn keeps_link(before: [Tile], trio: Trio, after: [Tile], one: Side, other: Side) {
  require is_flip(before, trio, after) and is_single_file(before) and are_linked(before, one, other)
  claim are_linked(after, one, other)

  keeps_seams(before, trio, after)

  // Either end may move.
  moves_across_seam(before, trio, after, one)
  moves_across_seam(before, trio, after, other)
}

proof fn moves_across_seam(before: [Tile], trio: Trio, after: [Tile], side: Side) {
  require is_flip(before, trio, after) and side.tile < before.size

  (was, now) = (post(before, side), post(after, side))
  claim now == was
    or (now == was.advanced(1) and is_seam(before, was))
    or (now == was.advanced(-1) and is_seam(before, now))

  trades_posts(before, trio, after, side)

  // An inner side moves ahead over its own seam, and an outer one back over the seam behind it.
  if trio.has_inside(side) {
    inside_is_seam(before, trio, side)
  } else if trio.has(side.tile) {
    inside_is_seam(before, trio, side.opposite())
    crosses_tile(before, side)
  }
}

proof fn inside_is_seam(tiles: [Tile], trio: Trio, side: Side) {
  require is_hexagon(tiles, trio) and trio.has_inside(side)
  claim is_seam(tiles, post(tiles, side)) and is_seam(tiles, post(tiles, side).reversed())

  makes_seam(tiles, trio.first.previous(), trio.second)
  makes_seam(tiles, trio.second.previous(), trio.third)
  makes_seam(tiles, trio.third.previous(), trio.first)
}

pub proof fn makes_seam(tiles: [Tile], exit: Side, entry: Side) {
  require exit.tile < tiles.size and entry.tile < tiles.size and touches(tiles, exit, entry)
  claim is_seam(tiles, post(tiles, exit)) and is_seam(tiles, post(tiles, entry))
  claim post(tiles, entry) == post(tiles, exit).reversed()

  crosses_seam(tiles, exit, entry)
}

proof fn keeps_seams(before: [Tile], trio: Trio, after: [Tile]) {
  require is_flip(before, trio, after) and is_single_file(before)
  claim every place: Post {
    if is_seam(before, place) { is_seam(after, place) }
  }

  prove every exit: Side {
    every entry: Side {
      if exit.tile < before.size and entry.tile < before.size and touches(before, exit, entry) {
        is_seam(after, post(before, exit))
      }
    }
  } by {
    keeps_seam(before, trio, after, exit, entry)
  }
}

proof fn keeps_seam(before: [Tile], trio: Trio, after: [Tile], exit: Side, entry: Side) {
  require is_flip(before, trio, after) and is_single_file(before)
  require exit.tile < before.size and entry.tile < before.size and touches(before, exit, entry)
  claim is_seam(after, post(before, exit))

  trades_posts(before, trio, after, exit)
  if trio.has_inside(exit) {
    trades_posts(before, trio, after, partner(trio, exit))
    leaves_hexagon(before, trio, after)
    inside_is_seam(after, trio.flipped(), partner(trio, exit))
  } else {
    faces_inside(before, trio, entry, exit)

    // Both banks of the edge still have a tile.
    keeps_outer_edge(before, trio, after, exit)
    keeps_outer_edge(before, trio, after, entry)
    makes_seam(after, partner(trio, exit), partner(trio, entry))
  }
}

proof fn leaves_hexagon(before: [Tile], trio: Trio, after: [Tile]) {
  require is_flip(before, trio, after)
  claim is_hexagon(after, trio.flipped())

  Trio { first, second, third } = trio
  lands_on_outline(before, first, second, third, after[first.tile])
  lands_on_outline(before, second, third, first, after[second.tile])
  lands_on_outline(before, third, first, second, after[third.tile])
}

proof fn keeps_outer_edge(before: [Tile], trio: Trio, after: [Tile], side: Side) {
  require is_flip(before, trio, after) and side.tile < before.size and not trio.has_inside(side)

  heir = partner(trio, side)
  claim heir.tile < after.size
    and heir.start(after) == side.start(before)
    and heir.end(after) == side.end(before)

  Trio { first, second, third } = trio
  lands_on_outline(before, first, second, third, after[first.tile])
  lands_on_outline(before, second, third, first, after[second.tile])
  lands_on_outline(before, third, first, second, after[third.tile])
}

// What a flip does to the ribbons: on each of three, two tiles trade places. None of this is ever
// run.
import ./hexagon { Side, Trio, is_flip, is_hexagon }
import ./posts { crosses_seam, crosses_tile, is_single_file, is_within, post }
import ./seams { lands_on_outline }
import ./tile { Tile }

// The side that this one trades posts with when the hexagon flips.
pub spec fn partner(trio: Trio, side: Side) -> Side {
  opaque
  Trio { first, second, third } = trio
  if side.tile == first.tile { return partner_among(first, second, third, side) }
  if side.tile == second.tile { return partner_among(second, third, first, side) }
  if side.tile == third.tile { return partner_among(third, first, second, side) }
  side
}

spec fn partner_among(own: Side, next: Side, last: Side, side: Side) -> Side {
  if side == own { return last.next() }
  if side == own.next() { return next }
  if side == own.opposite() { last.previous() } else { next.opposite() }
}

proof fn partners_pair_off(tiles: [Tile], trio: Trio, side: Side) {
  require is_hexagon(tiles, trio) and side.tile < tiles.size
  claim partner(trio, side).tile < tiles.size and partner(trio, partner(trio, side)) == side

  unfold partner(trio, side)
  unfold partner(trio, partner(trio, side))
}

proof fn first_tile_trades(before: [Tile], trio: Trio, after: [Tile], side: Side) {
  require is_flip(before, trio, after) and side.tile == trio.first.tile
  claim post(after, side) == post(before, partner_among(trio.first, trio.second, trio.third, side))
  claim post(after, side) == post(before, side).advanced(if trio.has_inside(side) { 1 } else { -1 })

  (own, next, last) = (trio.first, trio.second, trio.third)
  lands_on_outline(before, own, next, last, after[own.tile])
  prove post(after, own) == post(before, last.previous().opposite())
  prove post(after, own.previous()) == post(before, next.opposite())
  crosses_seam(before, own, last.previous())
  crosses_seam(before, own.previous(), next)
  crosses_tile(before, own)
  crosses_tile(before, own.previous())
  crosses_tile(after, own)
  crosses_tile(after, own.previous())
}

pub proof fn trades_posts(before: [Tile], trio: Trio, after: [Tile], side: Side) {
  require is_flip(before, trio, after) and side.tile < before.size
  claim partner(trio, side).tile < before.size and partner(trio, partner(trio, side)) == side
  claim post(after, side) == post(before, partner(trio, side))
  claim post(after, side) == post(before, side)
    .advanced(if trio.has_inside(side) { 1 } else if trio.has(side.tile) { -1 } else { 0 })

  partners_pair_off(before, trio, side)
  Trio { first, second, third } = trio
  if side.tile == first.tile { first_tile_trades(before, trio, after, side) }
  if side.tile == second.tile { first_tile_trades(before, trio.turned(), after, side) }
  if side.tile == third.tile {
    first_tile_trades(before, trio.turned().turned(), after, side)
  }
}

pub proof fn keeps_single_file(before: [Tile], trio: Trio, after: [Tile]) {
  require is_flip(before, trio, after) and is_single_file(before)
  claim is_single_file(after)

  prove every one: Side {
    every other: Side {
      if one.tile < after.size and other.tile < after.size and one != other {
        post(after, one) != post(after, other)
      }
    }
  } by {
    trades_posts(before, trio, after, one)
    trades_posts(before, trio, after, other)
  }
}

pub proof fn stays_within(before: [Tile], trio: Trio, after: [Tile], limit: Int) {
  require is_flip(before, trio, after) and is_within(before, limit)
  claim is_within(after, limit)

  prove every side: Side {
    side.tile >= after.size or post(after, side).distance <= limit
  } by {
    trades_posts(before, trio, after, side)
  }
}

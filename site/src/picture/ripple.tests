import ../puzzles { Puzzle }
import ../rules/run { moves_from }
import ../rules/star { is_gold }
import ./targets { pearls }

test "the thread draws in when a tile is flipped out of its loop, and bulges when one is flipped in" {
  patch = Puzzle(10).patch()
  threaded = beads(patch.tiles)
  var seen = Set<Text>()
  for move in pearls(patch.tiles).flat_map(pearl => moves_from(pearl.trio)) {
    ripple = ripple_of(patch, move) else panic("the move was refused")
    [stage] = ripple.stages else continue
    ids = [stage.trio.first.tile, stage.trio.second.tile, stage.trio.third.tile]
    [loose] = ids.filter(id => not threaded.has(id)) else continue
    if is_gold(loose) { continue }
    is_outward = center(ripple.after[loose]).length() > center(patch.tiles[loose]).length()
    expect ripple.effect()
      == if is_outward { "The thread draws in." } else { "The thread bulges out." }
    seen.add(ripple.effect())
  }

  expect seen.size == 2
}

import ./hexagon { Side }
import ./tile { Index }

// Two thin diamonds and a fat one, which meet at the origin.
fn narrow_hexagon() -> Patch {
  Patch([Tile(Point {}, 0, :thin), Tile(Point {}, 2, :thin), Tile(Point {}, 4, :fat)])
}

fn trio_at(index: Index) -> Trio {
  Trio {
    first: Side { tile: 0, index },
    second: Side { tile: 1, index },
    third: Side { tile: 2, index },
  }
}

test "three tiles form a hexagon only at the corner that they share" {
  tiles = narrow_hexagon().tiles
  expect is_hexagon(tiles, trio_at(0))
  expect not is_hexagon(tiles, trio_at(each(1, 2, 3)))
}

test "a flip moves each tile one step, and the three meet at a new hub" {
  var patch = narrow_hexagon()
  patch.flip(trio_at(0))
  expect patch.tiles.map(tile => tile.corners[0])
    == [Point { e: 1 }, Point { a: 1 }, Point { c: 1 }]
  expect patch.tiles.all(tile => tile.corners[2] == Point { a: 1, c: 1, e: 1 })
}

test "a second flip puts the tiles back" {
  var patch = narrow_hexagon()
  patch.flip(trio_at(0))
  patch.flip(trio_at(2))
  expect patch == narrow_hexagon()
}

test "two tiles can't be laid on the same side of one edge" {
  (fat, thin) = (Tile(Point {}, 0, :fat), Tile(Point {}, 0, :thin))
  expect has_shared_post([fat, thin]) and has_shared_post([fat, fat])
  expect not has_shared_post([fat, Tile(Point {}, 4, :fat)]) and not has_shared_post([])
}

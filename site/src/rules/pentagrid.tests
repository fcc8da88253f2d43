import ./survey { any_grid, has_one_border, has_overlap }

test "five lines close round the middle make a star of fat diamonds" {
  tiles = Pentagrid { offsets: [20, 20, 20, 20, 20] }.patch(1.0).tiles
  expect tiles == List.filled_by(5, family => Tile(Point {}, family, :fat))
}

test "any grid's tiles fit together with no gap or overlap" {
  tiles = any_grid(each(0..20)).patch(5.0).tiles
  expect has_one_border(tiles) and not has_overlap(tiles)
}

test "fat diamonds outnumber thin ones by the golden ratio" {
  tiles = any_grid(1).patch(18.0).tiles
  fat = tiles.count(tile => tile.shape == :fat)
  expect (F64(fat) / F64(tiles.size - fat) - 1.618).abs() < 0.05
}

test "a corner's coordinates add up to one of four values, as only in a Penrose tiling" {
  corners = any_grid(each(0..5))
    .patch(8.0).tiles
    .flat_map(tile => tile.corners.map(p => p.a + p.b + p.c + p.d + p.e))
  expect Set.of(corners).size == 4
}

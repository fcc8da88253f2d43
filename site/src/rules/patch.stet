// A patch of tiles, and the flip, which is the only way to change one.
import ./hexagon { Trio, is_flip, is_hexagon }
import ./lattice { Point }
import ./links { breaks_no_ribbon, keeps_links }
import ./posts { has_shared_post, is_single_file }
import ./seams { bank, exposure, is_rearranged, keeps_outline, outline }
import ./tile { Tile }
import ./trades { keeps_single_file }

pub type Patch { pub readonly tiles: List<Tile>, as_laid: Frozen<List<Tile>> }
  // No tile comes, goes, turns or changes shape, so the count of each diamond is fixed.
  claim @tiles.size == @as_laid.size
  claim every id in 0..@tiles.size { @tiles[id].is_like(@as_laid[id]) }
  // No crack opens, and the border stays where it was laid.
  claim every edge: (Point, Point) { exposure(@tiles, edge) == exposure(@as_laid, edge) }
  // No two tiles are at one place on a ribbon, so a side has at most one tile against it.
  claim is_single_file(@tiles)
  // Tiles that were laid on one unbroken ribbon are on it still.
  claim breaks_no_ribbon(@tiles, @as_laid)

pub fn Patch.new(tiles: List<Tile>) -> Patch {
  require not has_shared_post(tiles)
  claim result.tiles == tiles and result.as_laid[..] == tiles

  Patch { tiles, as_laid: Frozen.of(tiles) }
}

// Rearranges a hexagon inside its outline.
pub fn Patch.flip(edit self, trio: Trio) {
  require is_hexagon(@tiles, trio)
  claim is_rearranged(@tiles, old @tiles)
  claim is_flip(old @tiles, trio, @tiles)

  (first, second, third) = trio.flipped_tiles(@tiles)
  prove every edge: (Point, Point) {
    bank(first, edge) + bank(second, edge) + bank(third, edge) == outline(@tiles, trio, edge)
  } by {
    keeps_outline(@tiles, trio, first, second, third, edge)
  }

  @tiles[trio.first.tile] = first
  @tiles[trio.second.tile] = second
  @tiles[trio.third.tile] = third
  proof keeps_single_file(old @tiles, trio, @tiles)
  proof keeps_links(old @tiles, trio, @tiles)
}

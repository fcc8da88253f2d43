// De Bruijn's construction. Five families of evenly spaced lines cross each other, and each
// intersection becomes a diamond of a Penrose tiling. The diamonds along one line are a ribbon.
import ./lattice { Family, Point }
import ./hexagon { Side }
import ./neighbors { across }
import ./patch { Patch }
import ./tile { Shape, Tile, second_family }
import ./vector { Vector, axis, center }

// How far line 0 of each family is from the middle, in hundredths of the gap between lines. A
// whole total makes it Penrose's tiling, and if no offset is whole then no three lines ever meet.
pub data Pentagrid { offsets: [Int; 5] }
  where offsets.sum() % 100 == 0 and offsets.all(offset => offset % 100 != 0)

// The tiling is this many times as large as the grid that it comes from.
pub const magnification = 2.5

// Where a line of one family meets a line of the family that makes this shape with it.
data Intersection { family: Family, shape: Shape, line: Int, second_line: Int }

pub fn Pentagrid.distance_to(self, family: Family, line: Int) -> F64 {
  F64(line) + F64(@offsets[family]) / 100.0
}

pub fn Pentagrid.pentagon_corner(self, family: Family) -> Vector {
  @place_of(Intersection { family, shape: :fat, line: 0, second_line: 0 })
}

// Lays the tiles whose centers are within `radius` edges of the middle. The fat ones where two
// lines numbered 0 cross come first, in the order of their families.
pub fn Pentagrid.patch(self, radius: F64) -> Patch {
  farthest_line =
    (radius / magnification).to_int_clamped(0, 100) + @offsets.sum(offset => offset.abs()) / 100 + 1
  all = intersections(farthest_line).sorted_by(intersection => not intersection.is_on_pentagon())
  tiles =
    all.map(intersection => @tile_at(intersection)).filter(tile => center(tile).length() <= radius)
  Patch(without_spurs(tiles))
}

// A tile that hangs on by one side could never flip, and makes the border ragged.
fn without_spurs(tiles: [Tile]) -> List<Tile> {
  var kept = List<Tile>()
  for id, tile in tiles {
    neighbor_count =
      [0, 1, 2, 3].count(index => across(tiles, Side { tile: id, index }) is not none)
    if neighbor_count >= 2 { kept.push(tile) }
  }

  kept
}

fn Intersection.is_on_pentagon(self) -> Bool { @shape == :fat and @line == 0 and @second_line == 0 }

fn intersections(farthest_line: Int) -> List<Intersection> {
  var found = List<Intersection>()
  for family in 0..5 {
    for line in -farthest_line..=farthest_line {
      for second_line in -farthest_line..=farthest_line {
        for shape in Shape.all {
          found.push(Intersection { family, shape, line, second_line })
        }
      }
    }
  }

  found
}

fn Pentagrid.place_of(self, intersection: Intersection) -> Vector {
  second = second_family(intersection.family, intersection.shape)
  (u, v) = (axis(intersection.family), axis(second))
  (p, q) = (
    @distance_to(intersection.family, intersection.line),
    @distance_to(second, intersection.second_line),
  )
  Vector { x: p * v.y - q * u.y, y: q * u.x - p * v.x }.times(1.0 / u.cross(v))
}

// A tile's five coordinates say which line of each family comes next after its intersection.
fn Pentagrid.tile_at(self, intersection: Intersection) -> Tile {
  place = @place_of(intersection)
  var lines = List.filled_by(5, family => @next_line(family, place))
  lines[intersection.family] = intersection.line
  lines[second_family(intersection.family, intersection.shape)] = intersection.second_line
  start = Point { a: lines[0], b: lines[1], c: lines[2], d: lines[3], e: lines[4] }
  Tile(start, intersection.family, intersection.shape)
}

fn Pentagrid.next_line(self, family: Family, place: Vector) -> Int {
  gaps = place.dot(axis(family)) - @distance_to(family, 0)
  gaps.ceil().to_int() else panic("lines of different families always meet")
}

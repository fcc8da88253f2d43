// One diamond.
import ./lattice { Family, Point, leads_to, step }

// A fat diamond lies between neighboring families, 72° apart, and a thin one skips a family.
pub type Shape = fat | thin

// A tile's corners are numbered counterclockwise. Side n goes from corner n to the next.
pub type Index = Int where 0 <= it < 4

pub type Tile {
  pub readonly family: Family,
  pub readonly shape: Shape,
  pub readonly corners: [Point; 4],
}
  // Wherever it goes, a tile is an exact diamond of its own shape.
  claim leads_to(@corners[0], step(@family), @corners[1])
  claim leads_to(@corners[1], step(second_family(@family, @shape)), @corners[2])
  claim leads_to(@corners[3], step(@family), @corners[2])

pub fn second_family(family: Family, shape: Shape) -> Family {
  (family + (if shape == :fat { 1 } else { 2 })) % 5
}

pub fn Tile.new(start: Point, family: Family, shape: Shape) -> Tile {
  (along, across) = (step(family), step(second_family(family, shape)))
  corners = [start, start.plus(along), start.plus(along).plus(across), start.plus(across)]
  Tile { family, shape, corners }
}

// Whether these are the same diamond, pointing the same way, wherever each of them lies.
pub spec fn Tile.is_like(self, other: Tile) -> Bool {
  @shape == other.shape and @family == other.family
}

// The corner that's `turns` places on from corner `index`.
pub fn Tile.corner(self, index: Index, turns: Index) -> read Point { @corners[(index + turns) % 4] }

pub fn Tile.moved(self, offset: Point) -> Tile {
  claim every index: Index { leads_to(@corners[index], offset, result.corners[index]) }

  [a, b, c, d] = @corners
  Tile { ..self, corners: [a.plus(offset), b.plus(offset), c.plus(offset), d.plus(offset)] }
}

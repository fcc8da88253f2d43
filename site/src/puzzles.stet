// Twelve chosen puzzles, and then wild ones that grow from their numbers.
import random
import ./rules/patch { Patch }
import ./rules/pentagrid { Pentagrid }
import ./rules/thread { has_thread }
import ./solver/search { find_route }

// Par is the length of the route that a search of this width finds, so hints can always match it.
pub const search_width = 24

pub const last_number = 999_999

pub type Number = Int where 1 <= it <= last_number

pub data Puzzle { number: Number, title: Text, grid: Pentagrid, radius: F64, par: Int }

pub fn Puzzle.patch(self) -> Patch { @grid.patch(@radius) }

pub table Chosen | title: Str     | offsets: [Int; 5]       | radius: F64 | par: Int {
  first_light    | "First Light"  | [27, 47, 30, 48, 48]    | 3.4         | 1
  two_strays     | "Two Strays"   | [32, 54, 38, 56, 20]    | 3.6         | 2
  crescent       | "Crescent"     | [51, 43, 43, 55, 8]     | 4.0         | 2
  rosette        | "Rosette"      | [60, 60, 60, 60, 60]    | 4.3         | 5
  lantern        | "Lantern"      | [70, 49, 77, 84, 20]    | 4.5         | 5
  scarab         | "Scarab"       | [76, 65, 65, 82, 12]    | 4.6         | 6
  courtyard      | "Courtyard"    | [65, 107, 76, 111, 41]  | 5.1         | 9
  compass_rose   | "Compass Rose" | [80, 80, 80, 80, 80]    | 5.1         | 10
  peacock        | "Peacock"      | [94, 88, 108, 109, 1]   | 5.7         | 10
  fountain       | "Fountain"     | [108, 120, 68, 93, 111] | 5.8         | 14
  caravan        | "Caravan"      | [81, 133, 95, 139, 52]  | 6.7         | 16
  great_dome     | "Great Dome"   | [134, 61, 134, 64, 107] | 7.5         | 16
}

pub fn Puzzle.new(number: Number) -> Puzzle {
  chosen = Chosen.all.get(number - 1) else return wild(number)
  grid = Pentagrid { offsets: chosen.offsets }
  Puzzle { number, title: chosen.title, grid, radius: chosen.radius, par: chosen.par }
}

// Some patches have no room for a star, so this draws grids until the search solves one.
fn wild(number: Number) -> Puzzle {
  // No number gives a patch that a game would refuse, or a par that the hints can't make.
  claim has_thread(result.patch())
  claim find_route(result.patch(), search_width)?.size == result.par

  var rng = random.new(number)
  spread = rng.between(3, 5)
  radius = F64(spread) + 1.6
  loop {
    grid = draw_grid(edit rng, spread) else continue
    patch = grid.patch(radius)
    if not has_thread(patch) { continue }

    // The narrowest search is much the quickest to give up.
    if find_route(patch, 1) is none { continue }
    route = find_route(patch, search_width) else continue
    return Puzzle { number, title: "Wild Patch", grid, radius, par: route.size }
  }
}

// The offsets add up to `spread` whole gaps, which sets how far apart the gold diamonds lie.
fn draw_grid(edit rng: random.Rng, spread: Int) -> Pentagrid? {
  var offsets = [0; 5]
  for family in 0..4 { offsets[family] = rng.between(10 * spread, 30 * spread) }
  offsets[4] = 100 * spread - offsets.sum()
  if offsets.any(offset => offset % 100 == 0) or not is_pentagon(offsets) { return none }
  Pentagrid { offsets }
}

// A side shrinks to nothing when its neighbors' offsets add up to 0.618 of its own.
fn is_pentagon(offsets: [Int; 5]) -> Bool {
  [0, 1, 2, 3, 4].all(
    side => 100 * (offsets[(side + 1) % 5] + offsets[(side + 4) % 5]) > 70 * offsets[side] > 0
  )
}

// Writes places as SVG's attributes want them.
import ../rules/tile { Tile }
import ../rules/vector { Vector, project }

pub fn pair(place: Vector) -> Text { "{place.x.to_fixed(3)},{place.y.to_fixed(3)}" }

pub fn points(places: [Vector]) -> Text { places.map(pair).join(" ") }

pub fn diamond(tile: Tile) -> Text { points(tile.corners.map(project)) }

// A closed path through these places, with its bends rounded off.
pub fn smooth_loop(places: [Vector]) -> Text {
  var path = ""
  for i, place in places {
    before = place.toward(places[(i + places.size - 1) % places.size], 0.4)
    after = place.toward(places[(i + 1) % places.size], 0.4)
    path.add("{if i == 0 { "M" } else { "L" }}{pair(before)}Q{pair(place)} {pair(after)}")
  }

  path + "Z"
}

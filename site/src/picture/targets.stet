// What a player points at: a pearl on each hexagon, and an arrow outside each of its sides.
import ../rules/hexagon { Trio }
import ../rules/neighbors { across, hexagons }
import ../rules/patch { Patch }
import ../rules/run { Move, moves_from, send }
import ../rules/tile { Tile }
import ../rules/vector { Vector, project }

// These are in tile edges.
const pearl_reach = 0.8
const arrow_gap = 0.6

pub data Pearl { trio: Trio, place: Vector, outline: List<Vector> }

pub fn Pearl.new(tiles: [Tile], trio: Trio) -> Pearl {
  rim = [trio.first, trio.second, trio.third].flat_map(spoke => [spoke.next(), spoke.opposite()])
  Pearl {
    trio,
    place: project(trio.first.start(tiles)),
    outline: rim.map(side => project(side.start(tiles))),
  }
}

pub fn pearls(tiles: [Tile]) -> List<Pearl> { hexagons(tiles).map(trio => Pearl(tiles, trio)) }

pub fn pearl_near(all: [Pearl], place: Vector) -> Pearl? {
  nearest = try all.min_by(pearl => pearl.place.distance(place))
  if nearest.place.distance(place) <= pearl_reach { nearest } else { none }
}

// The pearl that a step from `place` leads to: the nearest by city blocks, within 45° of the
// heading if there's one there. That's always nearer to any other pearl in the same quarter, so
// steps toward a pearl are sure to arrive.
pub fn pearl_beyond(all: [Pearl], place: Vector, heading: Vector) -> Pearl? {
  ahead = all.filter(pearl => pearl.place.minus(place).dot(heading) > 0.1)
  ahead.min_by(pearl => {
    offset = pearl.place.minus(place)
    (onward, aside) = (offset.dot(heading), offset.cross(heading).abs())
    (aside > onward, onward + aside)
  })
}

pub data Arrow { move: Move, place: Vector, heading: Vector, flip_count: Size }

// A hexagon's six arrows, clockwise on the screen.
pub fn arrows(patch: Patch, pearl: Pearl) -> List<Arrow> {
  moves_from(pearl.trio)
    .map(move => arrow_for(patch, move))
    .sorted_by(arrow => arrow.heading.degrees())
}

fn arrow_for(patch: Patch, move: Move) -> Arrow {
  tiles = patch.tiles
  entry = across(tiles, move) else panic("a move crosses a spoke")
  (start, end) = (project(entry.opposite().start(tiles)), project(entry.opposite().end(tiles)))
  heading = Vector { x: end.y - start.y, y: start.x - end.x }
  place = start.toward(end, 0.5).plus(heading.times(arrow_gap))
  Arrow { move, place, heading, flip_count: count_flips(patch, move) }
}

fn count_flips(take patch: Patch, move: Move) -> Size {
  send(edit patch, move)?.flips.size else panic("an arrow starts in a hexagon")
}

pub fn arrow_near(all: [Arrow], place: Vector, reach: F64) -> Arrow? {
  nearest = try all.min_by(arrow => arrow.place.distance(place))
  if nearest.place.distance(place) <= reach { nearest } else { none }
}

// The arrow that a drag from `start` to `end` is heading for.
pub fn arrow_toward(all: [Arrow], start: Vector, end: Vector) -> Arrow? {
  all.max_by(arrow => arrow.place.minus(start).dot(end.minus(start)) / arrow.place.distance(start))
}

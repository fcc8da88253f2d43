// Looks for a short way to the star. It keeps only the most promising positions after each run, so
// it may miss the shortest way, or find none.
import ../rules/patch { Patch }
import ../rules/run { Move, send }
import ../rules/star { is_star }
import ./compass { Compass }
import ./weave { Slot, Weave, side_of }

const most_runs = 60

// `gain` counts the needed flips that have been made since the search began.
data Position { weave: Weave, moves: List<Move>, gain: Int }
data Choice { parent: Size, move: Slot, gain: Int }

// `width` is how many positions to keep. A route is replayed on the real tiles before it's given.
pub fn find_route(patch: Patch, width: Size) -> List<Move>? {
  claim if result is some(route) { makes_star(patch, route) }

  route = try search(patch, width)
  if makes_star(patch, route) { route } else { none }
}

pub fn makes_star(take patch: Patch, route: [Move]) -> Bool {
  for move in route {
    if send(edit patch, move) is none { return false }
  }

  is_star(patch.tiles)
}

fn search(patch: Patch, width: Size) -> List<Move>? {
  compass = Compass(patch.tiles)
  var positions: List<Position> = [Position { weave: Weave(patch.tiles), moves: [], gain: 0 }]
  var seen = Set<Weave>()
  for _ in 0..=most_runs {
    best = try positions.first()
    if best.weave.is_star() { return best.moves }
    positions = advance(positions, choices(positions, compass), width, edit seen)
  }

  none
}

// Every run from every position, with the most promising first.
fn choices(positions: [Position], compass: Compass) -> List<Choice> {
  var found = List<Choice>()
  for parent, position in positions {
    var weave = copy position.weave
    for move in 0..weave.links.size {
      flips = weave.send(move)
      if flips.is_empty() { continue }
      gain = position.gain + flips.sum(flip => compass.gain(flip))
      found.push(Choice { parent, move, gain })
      weave.take_back(flips)
    }
  }

  found.sorted_by(choice => -choice.gain)
}

fn advance(
  positions: [Position],
  ranked: [Choice],
  width: Size,
  edit seen: Set<Weave>,
) -> List<Position> {
  var kept = List<Position>()
  for choice in ranked {
    if kept.size == width { break }
    var position = copy positions[choice.parent]
    _ = position.weave.send(choice.move)
    if seen.has(position.weave) { continue }
    seen.add(position.weave)
    position.moves.push(side_of(choice.move))
    position.gain = choice.gain
    kept.push(position)
  }

  kept
}

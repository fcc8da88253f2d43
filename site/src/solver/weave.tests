import random
import ../rules/run
import ../rules/survey { any_grid }

test "the weave and the real tiles agree on every run" {
  seed = each(0..4)
  var patch = any_grid(seed).patch(3.5), rng = random.new(seed)
  var weave = Weave(patch.tiles)
  for _ in 0..60 {
    move = rng.below(weave.links.size)
    flips = run.send(edit patch, side_of(move)).map(sent => sent.flips.size) else 0
    expect weave.send(move).size == flips
    expect weave == Weave(patch.tiles)
  }
}

test "any run can be taken back" {
  start = Weave(any_grid(7).patch(4.0).tiles)
  var weave = copy start
  for move in 0..start.links.size {
    flips = weave.send(move)
    weave.take_back(flips)
    expect weave == start
  }
}

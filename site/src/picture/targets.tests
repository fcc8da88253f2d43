import random
import ../puzzles { Puzzle }
import ./ripple { ripple_of }

test "each arrow shows its own run's length and way, and a press or a drag can pick it" {
  set_time_limit(120s)
  number = each(1, 4, 7, 13)
  puzzle = Puzzle(number)
  var patch = puzzle.patch(), rng = random.new(number)
  for _ in 0..60 {
    pearl = rng.choice(pearls(patch.tiles)) else panic("there's no pearl")
    six = arrows(patch, pearl)
    for arrow in six {
      shown = ripple_of(patch, arrow.move) else panic("the move was refused")
      expect arrow.flip_count == shown.stages.size
      expect shown.stop[0].minus(pearl.place).dot(arrow.heading) > 0.0
      expect arrow.place.length() < puzzle.radius + 1.2
      expect arrow_near(six, arrow.place, 0.1) == arrow
      expect arrow_toward(six, pearl.place, arrow.place) == arrow
    }

    _ = send(edit patch, six[rng.below(6)].move)
  }
}

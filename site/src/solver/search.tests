import random
import ../rules/pentagrid { Pentagrid }

test "a star needs no runs" {
  expect find_route(Pentagrid { offsets: [20, 20, 20, 20, 20] }.patch(2.0), 5) is some([])
}

test "a route ends at the star, and not before" {
  patch = Pentagrid { offsets: [60, 60, 60, 60, 60] }.patch(4.0)
  route = find_route(patch, 10) else panic("no route was found")
  expect makes_star(patch, route) and not makes_star(patch, route[..route.size - 1])
  expect not makes_star(patch, route + [Move(999, 0)])
}

test "there's a way back to the star after any number of careless runs" {
  var patch = Pentagrid { offsets: [60, 60, 60, 60, 60] }.patch(4.0), rng = random.new(each(0..5))
  for _ in 0..each(10, 200) {
    _ = send(edit patch, side_of(rng.below(patch.tiles.size * 4)))
  }

  expect find_route(patch, 4) is not none
}

test "a patch that's too cramped for a star has no route" {
  expect find_route(Pentagrid { offsets: [120, 120, 120, 120, 120] }.patch(4.6), 1) is none
}

// A run laid out flip by flip, to preview it and to play it on the screen.
import ../rules/hexagon { Trio, flips_one_way, is_inside_a_hexagon }
import ../rules/knots { count_knots }
import ../rules/patch { Patch }
import ../rules/run { Move, Run, is_run, send }
import ../rules/star { is_star }
import ../rules/thread { beads, is_threaded, thread }
import ../rules/tile { Tile }
import ../rules/vector { Vector, center, project }
import ./targets { Pearl }

// One flip, and the tiles as they lay before it.
pub data Stage { tiles: List<Tile>, trio: Trio, outline: List<Vector> }

pub fn Stage.middle(self) -> Vector { @outline[0].toward(@outline[3], 0.5) }

// `stop` has the ends of the edge where the run comes to rest.
pub data Ripple { stages: List<Stage>, after: List<Tile>, stop: List<Vector>, is_jammed: Bool }

// Whether these stages are the run's first flips, each with the tiles as the run found them.
spec fn follows(stages: [Stage], run: Run) -> Bool {
  every i, stage in stages {
    run.flips.get(i) == stage.trio and i < run.trail.size and stage.tiles == run.trail[i].tiles
  }
}

spec fn Ripple.shows(self, run: Run) -> Bool {
  @stages.size == run.flips.size and follows(@stages, run) and @is_jammed == (run.jam is not none)
}

pub fn ripple_of(patch: Patch, move: Move) -> Ripple? {
  claim (result is not none) == is_inside_a_hexagon(patch.tiles, move)
  claim if result is some(ripple) {
    any run: Run {
      is_run(patch.tiles, move, run, ripple.after) and ripple.shows(run)
    }
  }

  // The page draws the thread at every stage.
  claim if result is some(ripple) and is_threaded(patch.tiles) {
    is_threaded(ripple.after) and every stage in ripple.stages { is_threaded(stage.tiles) }
  }

  var after = copy patch
  run = try send(edit after, move)

  var replay = copy patch, stages = List<Stage>()
  for done, trio in run.flips {
    invariant stages.size == done and follows(stages, run) and replay.tiles == run.trail[done].tiles
    invariant if is_threaded(patch.tiles) {
      is_threaded(replay.tiles) and every stage in stages { is_threaded(stage.tiles) }
    }

    stages.push(Stage { tiles: replay.tiles, trio, outline: Pearl(replay.tiles, trio).outline })
    replay.flip(trio)
    proof flips_one_way(run.trail[done].tiles, trio, replay.tiles, run.trail[done + 1].tiles)
  }

  stop = [run.front.start(after.tiles), run.front.end(after.tiles)].map(project)
  Ripple { stages, after: after.tiles, stop, is_jammed: run.jam is not none }
}

pub fn Ripple.summary(self, tells_knots: Bool) -> Text {
  ending = if @is_jammed { "jams" } else { "meets the border" }
  "{@stages.size.with_noun("flip", "flips")}, then it {ending}. {@effect(tells_knots)}"
}

fn Ripple.effect(self, tells_knots: Bool = false) -> Text {
  if is_star(@after) { return "That makes the star!" }
  if tells_knots { return @effect_on_knots() }
  change = beads(@after).size - beads(@stages[0].tiles).size
  if change == 0 { return "The thread {@change_in_slack()}." }
  "The thread {if change < 0 { "sheds" } else { "gains" }} {change.abs().with_noun("bead", "beads")}."
}

fn Ripple.effect_on_knots(self) -> Text {
  (now, left) = (count_knots(@stages[0].tiles), count_knots(@after))
  change = if left < now {
    "{now - left} fewer"
  } else if left > now {
    "{left - now} more"
  } else {
    "as now"
  }

  "It leaves {left.with_noun("knot", "knots")}, {change}."
}

fn Ripple.change_in_slack(self) -> Str {
  growth = area_in_thread(@after) - area_in_thread(@stages[0].tiles)
  if growth.abs() < 0.001 { return "gets no tighter" }
  if growth < 0.0 { "draws in" } else { "bulges out" }
}

fn area_in_thread(tiles: [Tile]) -> F64 {
  places = thread(tiles).map(side => center(tiles[side.tile]))
  var doubled = 0.0
  for i, place in places { doubled += place.cross(places[(i + 1) % places.size]) }
  doubled.abs() / 2.0
}

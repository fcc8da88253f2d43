// Plays a run on the screen, a flip at a time. The game has already made the whole move, so this
// can be cut short at any moment.
import ../picture/ripple { Ripple, Stage }
import ../rules/vector { center }
import ./chimes
import ./play

const flip_ms = 300.0

var stages: List<Stage> = []
var stage_number = 0

// How far along the present flip is, from 0 to 1.
var progress = 0.0

// This tells one run's rings from the next one's.
pub var run_number = 0

pub live flipping = @stages.get(@stage_number)?.trio
pub live is_moving = @flipping is not none
pub live tiles = @stages.get(@stage_number)?.tiles else play.tiles

live starts = @tiles.map(center)
live ends = (@stages.get(@stage_number + 1)?.tiles else play.tiles).map(center)
live eased = @progress * @progress * (3.0 - 2.0 * @progress)

pub live places = List.filled_by(@starts.size, id => @starts[id].toward(@ends[id], @eased))

// How high the flipping tiles are lifted, which is 1 halfway through.
pub live lift = 4.0 * @progress * (1.0 - @progress)

// The middle of each hexagon that has begun to flip.
pub live splashes = @stages[..min(@stage_number + 1, @stages.size)].map(stage => stage.middle())

pub action show(ripple: Ripple) {
  restart if running

  reset()
  if Window.matches_media("(prefers-reduced-motion: reduce)") { return chimes.ring(0) }
  @stages = ripple.stages
  @run_number += 1
  while @is_moving {
    chimes.ring(@stage_number)
    start = await Window.next_frame()
    while @progress < 1.0 {
      now = await Window.next_frame()
      @progress = (now - start) / flip_ms
    }

    @progress = 0.0
    @stage_number += 1
  }
}

pub fn stop() {
  show.stop()
  reset()
}

fn reset() {
  @stages = []
  @stage_number = 0
  @progress = 0.0
}

// Plays a run on the screen, a flip at a time. The game has already made the whole move, so this
// can be cut short at any moment.
import ../picture/ripple { Ripple, Stage }
import ../rules/vector { Vector, center }
import ./chimes
import ./play

const flip_ms = 340.0

var stages: List<Stage> = []
var stage_number = 0

// How far along the present flip is, from 0 to 1.
var progress = 0.0

// This tells one run's rings from the next one's.
pub var run_number = 0

pub live stage = @stages.get(@stage_number)
pub live is_moving = @stage is not none
pub live tiles = @stage?.tiles else play.tiles

// Half a turn takes a hexagon's tiles just where a flip does, and keeps them together on the way.
pub live eased = @progress * @progress * (3.0 - 2.0 * @progress)

pub fn is_turning(tile: Int) -> Bool { @stage is some(stage) and stage.trio.has(tile) }

pub fn place(tile: Int) -> Vector {
  at_rest = center(@tiles[tile])
  if @stage is some(stage) and stage.trio.has(tile) {
    return stage.middle().plus(at_rest.minus(stage.middle()).turned(@eased / 2.0))
  }

  at_rest
}

// The middle of each hexagon that has begun to flip.
pub live splashes = @stages[..min(@stage_number + 1, @stages.size)].map(stage => stage.middle())

pub action show(ripple: Ripple) {
  restart if running

  reset()
  if Window.matches_media("(prefers-reduced-motion: reduce)") { return chimes.ring(0) }
  @stages = ripple.stages
  @run_number += 1
  while @is_moving {
    chimes.ring(@stage_number)
    start = await Window.next_frame()
    while @progress < 1.0 {
      now = await Window.next_frame()
      @progress = (now - start) / flip_ms
    }

    @progress = 0.0
    @stage_number += 1
  }
}

pub fn stop() {
  show.stop()
  reset()
}

fn reset() {
  @stages = []
  @stage_number = 0
  @progress = 0.0
}

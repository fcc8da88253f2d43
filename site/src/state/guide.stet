// The guide, which counts the knots and lights the pearls that would undo one.
import ../picture/targets { Pearl }
import ../rules/knots { count_knots, is_knotted }
import ./aim
import ./motion
import ./play

pub var is_on = false

tested claim if @is_on { play.is_helped }

pub live can_switch = @is_on or not play.is_won

// An upside-down star has knots, but none that matter.
pub live knots: Size? = if not @is_on {
  none
} else if play.shows_star {
  0
} else {
  count_knots(motion.tiles)
}

pub live lit: List<Pearl> = if @is_on {
  aim.pearls.filter(pearl => is_knotted(play.tiles, pearl.trio))
} else {
  []
}

pub fn toggle() {
  if @is_on { return switch_off() }
  if @can_switch and play.mark_helped() { switch_on() }
}

fn switch_on() { @is_on = true }
pub fn switch_off() { @is_on = false }

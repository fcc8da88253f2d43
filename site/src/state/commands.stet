// The shortcuts that work anywhere on the page.
import widgets/shortcuts { Command }
import ./guide
import ./hints
import ./play
import ./settings

pub type Order = undo | redo | start_over | best_game | hint | guide | ribbons | help

pub const all = [
  Command { id: Order.undo, label: "Undo", keys: "mod+z" },
  Command { id: Order.redo, label: "Redo", keys: "mod+shift+z" },
  Command { id: Order.start_over, label: "Restart", keys: "r" },
  Command { id: Order.best_game, label: "Bring back my best game", keys: "m" },
  Command { id: Order.hint, label: "Show a hint, then play it", keys: "h" },
  Command { id: Order.guide, label: "Switch the guide on or off", keys: "g" },
  Command { id: Order.ribbons, label: "Show ribbons", keys: "b" },
  Command { id: Order.help, label: "How to play", keys: "?" },
]

var listener = shortcuts.Listener()
pub var shows_help = false

pub fn open_help() { @shows_help = true }
pub fn close_help() { @shows_help = false }

// `may_send` is false for a key that's held down, or that came before a hint was drawn.
pub fn press(event: KeyEvent, may_send: Bool) {
  order = @listener.press(event, all) else return
  match order {
    :undo => play.undo_run()
    :redo => play.redo_run()
    :start_over => play.start_over()
    :best_game => play.recall_best()
    :hint => if may_send { hints.ask() }
    :guide => guide.toggle()
    :ribbons => settings.toggle_ribbons()
    :help => open_help()
  }
}

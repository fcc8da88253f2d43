import widgets/toasts
import widgets/tooltips
import ./state/busy
import ./state/commands
import ./state/guide
import ./state/hints
import ./views/help { Help }
import ./state/play
import ./state/progress
import ./state/saved
import ./views/board { Board }
import ./views/panel { Aid, Controls, Scores, Status }
import ./views/shelf { Shelf }
import ./views/toolbar { Toolbar }

// Only playing saves a game, and moving between puzzles never does.
claim never uses saved.Saved.note except [play.send, play.undo_run, play.redo_run]
claim never uses saved.Saved.restart except [play.start_over, play.recall_best]
claim never uses saved.Saved.recall_best except [play.recall_best]

// Saved's methods can't lose a score, and only reading storage replaces it whole.
claim never uses saved.Saved.of except [progress.read_again]

// No help is shown until its game has been marked.
claim before hints.show(_) { play.mark_helped returned true }
claim before guide.switch_on() { play.mark_helped returned true }

view Page() {
  // A button's click follows one of these events.
  <main
    class="dark"
    on.pointerup={busy.hold_if_busy_since(event.time_stamp)}
    on.keyup.space={busy.hold_if_busy_since(event.time_stamp)}
    on.keydown={
      // With nothing focused, a key arrives here as a copy that has lost its time.
      if event.target_is_self { busy.hold() } else { busy.hold_if_busy_since(event.time_stamp) }
      commands.press(event)
    }
  >
    <header>
      <h1>"Ripples " <span>"in Rhombus Tiles"</span></h1>
      <Toolbar/>
    </header>
    <div class="table"><Board/></div>
    <section class="play" aria-labelledby="title">
      <h2 id="title"><small>"No. {play.puzzle.number}"</small>" {play.puzzle.title}"</h2>
      <Scores/>
      <Status/>
      <Controls/>
      <Aid/>
    </section>
    <div class="shelf"><Shelf/></div>
    if commands.shows_help { <Help/> }
    <tooltips.Tooltips/>
    <toasts.ToastList/>
  </main>
}

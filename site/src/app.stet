import widgets/toasts
import widgets/tooltips
import ./state/commands
import ./state/guide
import ./state/hints
import ./views/help { Help }
import ./state/play
import ./state/presses
import ./state/progress
import ./state/saved
import ./views/board { Board }
import ./views/panel { Aid, Controls, Scores, Status }
import ./views/shelf { Shelf }
import ./views/toolbar { Toolbar }

// Only playing saves a game, and moving between puzzles never does.
claim never uses saved.Saved.note except [play.send, play.undo_run, play.redo_run]
claim never uses saved.Saved.restart except [play.start_over, play.recall_best]
claim never uses saved.Saved.recall_best except [play.recall_best]

// Saved's methods can't lose a score, and only reading storage replaces it whole.
claim never uses saved.Saved.of except [progress.read_again]

// No help is shown until its game has been marked.
claim before hints.show(_) { play.mark_helped returned true }
claim before guide.switch_on() { play.mark_helped returned true }

view Page() {
  <main
    class="dark"
    on.pointerup={presses.page_release(event.time_stamp)}
    on.keyup.space={presses.page_release(event.time_stamp)}
    on.keydown={presses.page_key_down(event)}
  >
    <header>
      <h1>"Ripples " <span>"in Rhombus Tiles"</span></h1>
      <Toolbar/>
    </header>
    <div class="table"><Board/></div>
    <section class="play" aria-labelledby="title">
      <h2 id="title"><small>"No. {play.puzzle.number}"</small>" {play.puzzle.title}"</h2>
      <Scores/>
      <Status/>
      <Controls/>
      <Aid/>
    </section>
    <div class="shelf"><Shelf/></div>
    if commands.shows_help { <Help/> }
    <tooltips.Tooltips/>
    <toasts.ToastList/>
  </main>
}

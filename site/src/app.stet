import widgets/toasts
import widgets/tooltips
import ./state/play
import ./views/board { Board }
import ./views/panel { Controls, Scores, Status }
import ./views/shelf { Shelf }
import ./views/toolbar { Toolbar }

view Page() {
  <main class="dark">
    <header>
      <h1>"Ripples " <span>"in Rhombus Tiles"</span></h1>
      <Toolbar/>
    </header>
    <div class="table"><Board/></div>
    <section class="play" aria-labelledby="title">
      <h2 id="title"><small>"No. {play.puzzle.number}"</small>" {play.puzzle.title}"</h2>
      <Scores/>
      <Status/>
      <Controls/>
    </section>
    <div class="shelf"><Shelf/></div>
    <tooltips.Tooltips/>
    <toasts.ToastList/>
  </main>
}

import widgets/dialog
import widgets/toasts
import ./art/wall { Wall }
import ./game
import ./rooms/cards { Cards }
import ./rooms/jars { Shelf }
import ./rooms/workshop { Workshop }
import ./rules/shop { feast_day }
import ./words

view Masthead() {
  <header class="masthead">
    <h1>"The Best Blue"</h1>
    <dl>
      <div>
        <dt>"Purse"</dt><dd class="purse" key={game.now.purse}>{words.soldi(game.now.purse)}</dd>
      </div>
      <div><dt>"Feast on day {feast_day}"</dt><dd class="day">"Day {game.now.day}"</dd></div>
    </dl>
  </header>
}

view Page() {
  // Blues are judged by eye, so they're always shown on the same light ground.
  <div class="light">
    <Masthead/>
    <div class="layout">
      <main><div class="stage"><Workshop/></div><Shelf/></main>
      <aside><Wall sales={game.now.sales}/><Cards/></aside>
    </div>
    <dialog.ConfirmDialog/>
    <toasts.ToastList/>
  </div>
}

import ./art/wall { Wall }
import ./game

view Page() {
  <main class="light"><Wall sales={game.now.sales}/></main>
}

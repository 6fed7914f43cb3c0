import site
import ./game
import ./picture { Picture }

const config = site.Config { base: "./" }

view Page() {
  live ground = game.beach.labyrinth.ground

  <main class="light">
    <Picture/>
    <header id="sea">
      <hgroup><h1>"The Walking Sand Labyrinth"</h1><h2>{game.place.title()}</h2></hgroup>
    </header>
    <div class="stage">
      <div id="board" style.--columns={@ground.columns} style.--rows={@ground.rows}></div>
    </div>
    <footer><p role="status">{game.place.advice()}</p></footer>
  </main>
}

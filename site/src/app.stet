import site
import widgets/tooltips { Tooltips }
import ./board { Board }
import ./dock { Dock }
import ./film
import ./game
import ./gauge { TideGauge }
import ./keys
import ./menu { Menu }
import ./picture { Picture }

const config = site.Config { base: "./" }

view Page() {
  <main class="light" on.keydown={keys.press(event)}>
    <Picture/>
    <header id="sea">
      <hgroup><h1>"The Walking Sand Labyrinth"</h1><h2>{game.place.title()}</h2></hgroup>
      <TideGauge beach={game.beach} is_wave_due={film.is_wave_due}/>
      <Menu/>
    </header>
    <Board/>
    <Dock/>
    <Tooltips/>
  </main>
}

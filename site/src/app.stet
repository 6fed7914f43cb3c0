import site
import widgets/toasts { ToastList }
import widgets/tooltips { Tooltips }
import ./board { Board }
import ./dock { Bench, Dock }
import ./film
import ./game
import ./gauge { TideGauge }
import ./keys
import ./menu { Menu }
import ./picture { Picture }
import ./sheet { Questions }
import ./swell { Swell }
import ./workshop

const config = site.Config { base: "./" }

live is_made = game.place is :made(_) and not workshop.is_open

live title = match workshop.draft {
  some(draft) => if draft.is_recording { "Record a walk" } else { "Lay out a beach" }
  none => game.place.title()
}

view Page() {
  <main
    class="light"
    class.making={workshop.is_open}
    class.made={@is_made}
    on.keydown={keys.press(event)}
  >
    <Picture/>
    <header id="sea">
      <hgroup><h1>"The Walking Sand Labyrinth"</h1><h2><bdi>{@title}</bdi></h2></hgroup>
      if workshop.draft is some(draft) and not draft.is_recording {
        <Swell layout={draft.layouts.now()}/>
      } else {
        <TideGauge
          beach={film.beach}
          is_wave_due={film.is_wave_due}
          is_recording={workshop.is_open}
        />
      }
      <Menu/>
    </header>
    <Board/>
    if workshop.draft is some(draft) { <Bench draft={draft}/> } else { <Dock/> }
    <Questions/>
    <ToastList/>
    <Tooltips/>
  </main>
}

import site
import widgets/toasts { ToastList }
import widgets/tooltips { Tooltips }

// The files that have vars import each other. This one is first so that it starts last, since its
// playhead begins wherever the game or the draft stands.
import ./film
import ./board { Board }
import ./current
import ./dock { Bench, Dock }
import ./game
import ./gauge { TideGauge }
import ./keys
import ./menu { Menu }
import ./picture { Picture }
import ./sheet { Questions }
import ./swell { Swell }
import ./workshop

const config = site.Config { base: "./" }

live is_made = current.stage == :playing and game.place is :made(_)

live title = match current.stage {
  :playing => game.place.title()
  :laying_out => "Lay out a beach"
  :recording => "Record a walk"
}

view Page() {
  <main
    class="light"
    class.making={current.stage != :playing}
    class.made={@is_made}
    on.keydown={keys.press(event)}
  >
    <Picture/>
    <header id="sea">
      <hgroup><h1>"The Walking Sand Labyrinth"</h1><h2><bdi>{@title}</bdi></h2></hgroup>
      if workshop.draft is some(draft) and current.stage == :laying_out {
        <Swell layout={draft.layouts.now()}/>
      } else {
        <TideGauge
          beach={current.beach}
          is_wave_due={film.is_wave_due}
          is_recording={current.stage == :recording}
        />
      }
      <Menu/>
    </header>
    <Board/>
    if workshop.draft is some(draft) { <Bench draft={draft}/> } else { <Dock/> }
    <Questions/>
    <ToastList/>
    <Tooltips/>
  </main>
}

// The words and buttons below the labyrinth.
import browser
import icons { Icon }
import widgets/toasts
import ./coast { coves }
import ./draft { Draft }
import ./game { Remark }
import ./hand
import ./history { Winding }
import ./travel
import ./tray { DishTray, NameTray, ShellTray }
import ./words
import ./workshop

fn wording(remark: Remark) -> Text {
  match remark {
    :refused(refusal) => refusal.reason()
    :no_such_beach => "That address names no beach, so here's another."
    :hint(direction, 0) => "There's a way home from here. Step {direction.name}."
    :hint(direction, undone) => "Back {undone.with_noun("step", "steps")}, where there's a sure way home. Now step {direction.name}."
  }
}

live message = game.remark.map(wording) else game.place.advice()

action copy_link() {
  skip if running

  if await Clipboard.write(window.location.href) {
    toasts.show("Link copied.", kind: :success)
  } else {
    toasts.show(
      "This browser wouldn't copy the link. Copy the page's address instead.",
      kind: :error,
    )
  }
}

pub view Dock() {
  <footer>
    <p role="status">
      match game.outcome {
        :playing => "{@message}"
        :won => {
          <strong>"Every shell is home! "</strong>
          if game.is_final_win { "That's all {coves.size} beaches! " }
          if game.prize_on_offer == :pearl { "You took no hints, so the pearl is yours." }
        }
        :flooded => {
          <strong>"High tide. "</strong>
          {game.remark.map(wording) else words.strays(game.beach)}
        }
      }
    </p>
    <div class="buttons">
      <button disabled={not game.attempt.history.can_wind(:undo)} on.click={game.wind(:undo)}>
        <Icon name={icons.undo_2}/>"Undo"
      </button>
      <button disabled={not game.attempt.history.can_wind(:restart)} on.click={game.wind(:restart)}>
        <Icon name={icons.rotate_ccw}/>"Restart"
      </button>
      if game.outcome == :won {
        <button class="lead primary" autofocus on.click={travel.go_on_from(game.place)}>
          "Next beach"<Icon name={icons.arrow_right}/>
        </button>
      } else {
        <button class="lead" on.click={game.show_hint()}>
          <Icon name={icons.lightbulb}/>"Hint"
        </button>
      }
      if game.place is :made(_) {
        <button on.click={copy_link()}><Icon name={icons.link}/>"Copy link"</button>
      }
    </div>
  </footer>
}

// This takes the dock's place while a beach is being made.
pub view Bench(draft: Draft) {
  <footer>
    <p role="status">{workshop.refused?.reason() else words.next_task(draft, hand.held)}</p>
    match draft.shown_recording() {
      some(recording) if recording.is_complete() => <NameTray name={draft.name}/>
      some(recording) => <DishTray shells={recording.beach.shells}/>
      none => <ShellTray/>
    }
    <div class="buttons crowded">
      <Wind draft={draft} winding={:undo} label="Undo"><Icon name={icons.undo_2}/></Wind>
      <Wind draft={draft} winding={:redo} label="Redo"><Icon name={icons.redo_2}/></Wind>
      <Wind draft={draft} winding={:restart} label="Restart"><Icon name={icons.rotate_ccw}/></Wind>
      if draft.is_recording {
        <button class="lead" on.click={workshop.lay_out()}>
          <Icon name={icons.arrow_left}/>"Lay out"
        </button>
      } else {
        <button class="lead primary" on.click={workshop.record()}>
          "Record"<Icon name={icons.arrow_right}/>
        </button>
      }
    </div>
  </footer>
}

view Wind(draft: Draft, winding: Winding, label: Str, children: view()) {
  <button disabled={not draft.can_wind(winding)} on.click={workshop.wind(winding)}>
    children()<span>{label}</span>
  </button>
}

// The dialog for choosing a beach.
import icons { Icon }
import widgets/dialog
import ./coast { coves, coves_per_stretch, stretches }
import ./game
import ./places { Breadth, Place }
import ./sheet { Sheet }
import ./travel
import ./workshop

pub view Chart(on.close) {
  fn choose(place: Place) {
    game.choose(place)
    on.close()
  }

  <Sheet title="Beaches" on.close={on.close()}>
    <p>
      <strong>"{travel.collection.tally()}."</strong>" Solve one without a hint to earn its pearl."
    </p>
    for number, stretch in stretches key number {
      <h3>{stretch}</h3>
      <div class="coves">
        for index in number * coves_per_stretch..(number + 1) * coves_per_stretch {
          <Stop place={:cove(index)} label={Place.cove(index).title()} on.choose={choose(value)}/>
        }
      </div>
    }
    <h3>"The Open Coast"</h3>
    <OpenCoast on.choose={choose(value)}/>
    <h3>"Your Own Beaches"</h3>
    <Making on.close={on.close()}/>
    <div class="coves open own">
      for i, place in travel.own_beaches key i {
        <Stop place={place} label={place.title()} on.choose={choose(value)}/>
      }
    </div>
  </Sheet>
}

view OpenCoast(on.choose: Place) {
  var today = travel.today()

  <div class="coves open">
    <Stop place={@today} label="Today's beach" on.choose={on.choose(value)}/>
    for breadth in Breadth.all {
      <button on.click={on.choose(travel.somewhere_wild(breadth))}>
        "A {breadth.name} wild beach"
      </button>
    }
  </div>
}

view Making(on.close) {
  var has_draft = workshop.has_draft()

  action begin() {
    skip if running

    if workshop.has_draft() {
      is_sure = await dialog.confirm(
        "Start another beach?",
        detail: "It will start from “{game.place.title()}”, and the one that you're making will be lost.",
        accept: "Start another",
        decline: "Keep it",
        is_destructive: true,
      )
      if not is_sure { return }
    }

    workshop.begin(game.place)
    await on.close()
  }

  <div class="coves open">
    <button on.click={begin()}>"Make a beach"</button>
    if @has_draft {
      <button
        aria-current={workshop.is_open}
        on.click={
          workshop.go_on(game.place)
          on.close()
        }
      >
        "Go on making"
      </button>
    }
  </div>
}

view Stop(place: Place, label: Str, on.choose: Place) {
  <button aria-current={place == game.place and not workshop.is_open} on.click={on.choose(place)}>
    <span dir="auto">{label}</span>
    match travel.collection.prize_at(place) {
      some(:pearl) => <span class="prize pearl" role="img" aria-label="pearl"></span>
      some(:tick) => <span class="prize" role="img" aria-label="solved">
        <Icon name={icons.check}/>
      </span>
      none => {}
    }
  </button>
}

// The dialog for choosing a beach.
import icons { Icon }
import ./coast { coves, coves_per_stretch, stretches }
import ./game
import ./places { Breadth, Place }
import ./sheet { Sheet }
import ./travel

pub view Chart(on.close) {
  fn choose(place: Place) {
    game.choose(place)
    on.close()
  }

  <Sheet title="Beaches" on.close={on.close()}>
    <p>
      <strong>"{travel.collection.tally()}."</strong>" Solve one without a hint to earn its pearl."
    </p>
    for number, stretch in stretches key number {
      <h3>{stretch}</h3>
      <div class="coves">
        for index in number * coves_per_stretch..(number + 1) * coves_per_stretch {
          <Stop place={:cove(index)} label={Place.cove(index).title()} on.choose={choose(value)}/>
        }
      </div>
    }
    <h3>"The Open Coast"</h3>
    <OpenCoast on.choose={choose(value)}/>
  </Sheet>
}

view OpenCoast(on.choose: Place) {
  var today = travel.today()

  <div class="coves open">
    <Stop place={@today} label="Today's beach" on.choose={on.choose(value)}/>
    for breadth in Breadth.all {
      <button on.click={on.choose(travel.somewhere_wild(breadth))}>
        "A {breadth.name} wild beach"
      </button>
    }
  </div>
}

view Stop(place: Place, label: Str, on.choose: Place) {
  <button aria-current={place == game.place} on.click={on.choose(place)}>
    <span>{label}</span>
    match travel.collection.prize_at(place) {
      some(:pearl) => <span class="prize pearl" role="img" aria-label="pearl"></span>
      some(:tick) => <span class="prize" role="img" aria-label="solved">
        <Icon name={icons.check}/>
      </span>
      none => {}
    }
  </button>
}

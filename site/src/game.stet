// The beach that's being played, and what the player can do to it.
import router
import ./attempt { Attempt }
import ./grid { Direction, Spot, neighbor }
import ./places { Place }

// Why the last thing that the player tried did nothing.
pub type Refusal = rock | edge | too_far

live linked_place = Place.from_code(router.query("beach") else "") else Place.cove(0)

pub var place = @linked_place
pub live puzzle = @place.puzzle()
pub var attempt = Attempt(@puzzle.start)
pub var refusal: Refusal? = none
pub live beach = @attempt.beach()

task follow_address {
  restart on @linked_place

  if @place != @linked_place { arrive(@linked_place) }
}

fn arrive(destination: Place) {
  @place = destination
  @attempt = Attempt(@puzzle.start)
  @refusal = none
}

pub fn step_toward(direction: Direction) {
  if neighbor(@beach.labyrinth.raker, direction) is some(to) { step(to) } else { @refusal = :edge }
}

pub fn step(to: Spot) {
  if to == @beach.labyrinth.raker { return }
  @refusal = if @attempt.step(to) { none } else { refusal_of(to) }
}

fn refusal_of(to: Spot) -> Refusal {
  ground = @beach.labyrinth.ground
  if ground.is_sand(to) { :too_far } else if ground.rocks.has(to) { :rock } else { :edge }
}

pub fn wind_to(steps: Int) {
  @attempt.wind_to(steps)
  @refusal = none
}

pub fn undo() { wind_to(@attempt.steps - 1) }
pub fn redo() { wind_to(@attempt.steps + 1) }

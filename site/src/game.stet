// The beach that's being played, and what the player can do to it.
import router
import ./timeline { chase, frame_at, time_after }
import ./beach { Outcome }
import ./attempt { Attempt }
import ./grid { Direction, Spot, neighbor }
import ./places { Place }

// Why the last thing that the player tried did nothing.
pub type Refusal = rock | edge | too_far

live linked_place = Place.from_code(router.query("beach") else "") else Place.cove(0)

pub var place = @linked_place
pub live puzzle = @place.puzzle()
pub var attempt = Attempt(@puzzle.start)
pub var refusal: Refusal? = none
pub live beach = @attempt.beach()

var playhead = 0
live end_time = time_after(@attempt.steps, @beach.tide)
pub live frame = frame_at(@playhead, @beach.tide)
pub live is_settled = @playhead == @end_time
pub live is_wave_due = @attempt.steps % @beach.tide.stride == 0 and @playhead < @end_time

// The page keeps the ending to itself until the picture has shown it.
pub live outcome = if @is_settled { @beach.outcome() } else { Outcome.playing }

pub fn prefers_stillness() -> Bool { Window.matches_media("(prefers-reduced-motion: reduce)") }

task catch_up {
  run while not @is_settled

  var last_frame = await Window.next_frame()
  if prefers_stillness() { @playhead = @end_time }
  loop {
    now = await Window.next_frame()
    elapsed = (now - last_frame).round().to_int_clamped(1, 1000)
    @playhead = chase(@playhead, @attempt.steps, @beach.tide, u16(elapsed))
    last_frame = now
  }
}

task follow_address {
  restart on @linked_place

  if @place != @linked_place { arrive(@linked_place) }
}

fn arrive(destination: Place) {
  @place = destination
  @attempt = Attempt(@puzzle.start)
  @playhead = 0
  @refusal = none
}

pub fn step_toward(direction: Direction) {
  if @beach.outcome() != :playing { return }
  if neighbor(@beach.labyrinth.raker, direction) is some(to) { step(to) } else { @refusal = :edge }
}

pub fn step(to: Spot) {
  if @beach.outcome() != :playing or to == @beach.labyrinth.raker { return }

  // A step drops the ones that were undone, which the picture may still be rewinding.
  @playhead = min(@playhead, @end_time)
  @refusal = if @attempt.step(to) { none } else { refusal_of(to) }
}

fn refusal_of(to: Spot) -> Refusal {
  ground = @beach.labyrinth.ground
  if ground.is_sand(to) { :too_far } else if ground.rocks.has(to) { :rock } else { :edge }
}

pub fn wind_to(steps: Int) {
  @attempt.wind_to(steps)
  @refusal = none
}

pub fn undo() { wind_to(@attempt.steps - 1) }
pub fn redo() { wind_to(@attempt.steps + 1) }

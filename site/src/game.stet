// The beach that's being played, and what the player can do to it.
import ./attempt { Attempt }
import ./beach { Outcome }
import ./collection { Prize }
import ./film
import ./grid { Direction, Spot, neighbor }
import ./hints { take_hint }
import ./history { Winding }
import ./places { Place }
import ./refusal { Refusal, obstacle_at }
import ./travel
import ./walk { Walk }
import ./walk_store
import ./workshop

// The page's answer to the last thing that the player did: why a step or a link was refused, or a
// hint.
pub type Remark = refused(Refusal) | no_such_beach | hint(direction: Direction, undone: Int)

pub var place = travel.starting_place()
pub var attempt = walk_store.resume(@place)
pub var remark = if travel.is_link_mistyped { some(Remark.no_such_beach) } else { none }
pub live prize_on_offer = if @attempt.is_hinted { Prize.tick } else { Prize.pearl }
pub live beach = @attempt.beach()

// Whether the latest move solved the last of the named beaches.
pub var is_final_win = false

// The page keeps the ending to itself until the picture has shown it.
pub live outcome = if film.is_settled { @beach.outcome() } else { Outcome.playing }

// The address always names the beach, so that it can be shared and Back returns to it.
task follow_address {
  restart on travel.linked_place, travel.is_making

  match travel.linked_place {
    some(linked) => if linked != @place or travel.is_making != workshop.is_open { arrive(linked) }
    none => travel.stay_at(@place)
  }
}

// Back from another page may thaw this one as it was left, without loading it again.
task follow_thaws {
  loop {
    await Window.wait_for(["pagehide"])
    await Window.wait_for(["pageshow"])
    arrive(@place)
  }
}

// Choosing the beach that you're on is like leaving it and coming back.
pub fn choose(chosen: Place) {
  if chosen == @place { arrive(chosen) }
  travel.go_to(chosen)
}

fn arrive(destination: Place) {
  @place = destination
  @attempt = walk_store.resume(@place)
  @remark = none
  workshop.follow_address()
  film.cut()
  if travel.is_making and not workshop.is_open { travel.stay_at(@place) }
}

// Every move goes through here. One that changes nothing saves nothing, or it would replace another
// tab's later walk.
fn play<R: Owned>(move: fn(edit Attempt) -> R) -> R {
  before = Walk.of(@attempt)
  answer = move(edit @attempt)
  @remark = none
  if Walk.of(@attempt) != before {
    walk_store.save(@place, @attempt)
    @is_final_win = @beach.outcome() == :won and travel.collection.lacks_only(@place)
    if @beach.outcome() == :won { travel.award(@place, @prize_on_offer) }
  }

  answer
}

pub fn step_toward(direction: Direction) {
  if @beach.outcome() != :playing { return }
  if neighbor(@beach.labyrinth.raker, direction) is some(to) {
    step(to)
  } else {
    @remark = :refused(:edge)
  }
}

pub fn step(to: Spot) {
  if @beach.outcome() != :playing or to == @beach.labyrinth.raker { return }
  film.stop_rewinding()
  if not play(it => it.step(to)) { @remark = :refused(obstacle_at(@beach.labyrinth.ground, to)) }
}

pub fn wind(winding: Winding) { play(it => it.wind(winding)) }

// Any move ends a hint, so one that's showing still stands, and needs no second search.
pub fn show_hint() {
  if @beach.outcome() == :won or @remark is some(:hint(_, _)) { return }
  steps = @attempt.steps()
  direction = play(take_hint)
  @remark = :hint(direction, steps - @attempt.steps())
}

pub live hinted = if @remark is some(:hint(direction, _)) {
  neighbor(@beach.labyrinth.raker, direction)
} else {
  none
}

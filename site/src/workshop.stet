// The draft that's on show in place of the game, and what its maker can do to it.
import json
import ./diary { Diary }
import ./draft { Change, Draft }
import ./film
import ./grid { Direction, Spot, neighbor }
import ./history { Winding }
import ./layout { Layout, Plan }
import ./locker
import ./places { Place }
import ./refusal { Refusal }
import ./travel

const draft_key = "sand-labyrinth.draft"

pub var draft = linked_draft()
pub live is_open = @draft is not none

// Why the last thing that the maker tried wasn't allowed.
pub var refused: Refusal? = none

fn linked_draft() -> Draft? {
  if travel.is_making { saved_draft() } else { none }
}

fn saved_draft() -> Draft? {
  text = try locker.get(draft_key)
  found = json.try_decode<Diary>(text)?.resume()
  if found is none { _ = Storage.set(:local, draft_key, none) }
  found
}

fn save(changed: Draft) { _ = locker.set(draft_key, json.encode(Diary.of(changed))) }

pub fn has_draft() -> Bool { @is_open or saved_draft() is not none }

// Shows the saved draft if the address asks for it, and otherwise makes way for the game.
pub fn follow_address() { show(linked_draft()) }

fn show(shown: Draft?) {
  @draft = shown
  @refused = none
  film.cut()
}

// Replaces any other draft with one that starts as this beach does.
pub fn begin(place: Place) {
  fresh = Draft(Layout.of(Plan.of(place.puzzle().start)) else panic("no beach is out of bounds"))
  save(fresh)
  if @is_open { show(fresh) } else { travel.go_to_draft(place) }
}

pub fn go_on(place: Place) {
  if not @is_open { travel.go_to_draft(place) }
}

// Every change goes through here. One that changes nothing saves nothing, or it would replace
// another tab's later one.
fn work(change: fn(edit Draft) fails Refusal) {
  var changed = copy (@draft else return)
  before = Diary.of(changed)
  change(edit changed) catch refusal {
    @refused = refusal
    return
  }

  if Diary.of(changed) != before { save(changed) }
  @draft = changed
  @refused = none
}

pub fn change(made: Change) {
  film.stop_rewinding()
  work(it => it.change(made))
}

pub fn wind(winding: Winding) { work(it => it.wind(winding)) }

pub fn can_step(to: Spot) -> Bool { film.beach.labyrinth.can_step(to) }

pub fn step(to: Spot) {
  if to == film.beach.labyrinth.raker { return }
  film.stop_rewinding()
  work(it => it.step(to))
}

pub fn step_toward(direction: Direction) {
  if neighbor(film.beach.labyrinth.raker, direction) is some(to) {
    step(to)
  } else {
    @refused = :edge
  }
}

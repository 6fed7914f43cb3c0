// The draft that's on show in place of the game, and what its maker can do to it.
import ./current
import ./draft { Change, Draft }
import ./draft_store
import ./film
import ./grid { Direction, Spot, neighbor }
import ./hand
import ./history { Winding }
import ./layout { Layout, Plan }
import ./places { Place }
import ./refusal { Refusal }
import ./shells { Kind, Shape }
import ./travel

pub var draft = linked_draft()
pub live is_open = @draft is not none

// Why the last thing that the maker tried wasn't allowed.
pub var refused: Refusal? = none

pub fn refuse(refusal: Refusal) { @refused = refusal }
pub fn forget_refusal() { @refused = none }

fn linked_draft() -> Draft? {
  if travel.is_making { draft_store.load() } else { none }
}

pub fn has_draft() -> Bool { @is_open or draft_store.load() is not none }

// Shows the saved draft if the address asks for it, and otherwise makes way for the game.
pub fn follow_address() { show(linked_draft()) }

fn show(shown: Draft?) {
  @draft = shown
  hand.let_go()
  film.cut()
}

// Replaces any other draft with one that starts as this beach does.
pub fn begin(place: Place) {
  fresh = Draft(Layout.of(Plan.of(place.puzzle().start)) else panic("no beach is out of bounds"))
  draft_store.save(fresh)
  if @is_open { show(fresh) } else { travel.go_to_draft(place) }
}

pub fn go_on(place: Place) {
  if @is_open { _ = catch_up() } else { travel.go_to_draft(place) }
}

// If another tab has changed or replaced this one's draft, this shows that and returns true.
fn catch_up() -> Bool {
  shown = @draft else return false
  newer = draft_store.newer_than(shown) else return false
  show(newer)
  refuse(:changed_elsewhere)
  true
}

// Every change goes through here, so none is saved over a draft that this tab hasn't shown.
fn work(change: fn(edit Draft) fails Refusal) {
  before = @draft else return
  var changed = copy before
  change(edit changed) catch refusal { return refuse(refusal) }
  if not draft_store.are_saved_alike(changed, before) {
    if catch_up() { return }
    draft_store.save(changed)
  }

  @draft = changed
  hand.let_go()
}

pub fn change(made: Change) {
  film.stop_rewinding()
  work(it => it.change(made))
}

pub fn wind(winding: Winding) { work(it => it.wind(winding)) }

pub fn record() {
  work(it => it.record())
  if @refused is none { film.cut() }
}

pub fn lay_out() {
  work(it => it.lay_out())
  film.cut()
}

pub fn set_dish(kind: Kind, shape: Shape) {
  film.stop_rewinding()
  work(it => it.make(:dish(kind, shape)))
}

pub fn rename(name: Str) { work(it => it.name = name) }

pub fn finish() {
  finished = @draft else return
  beach = finished.finish() catch refusal { return refuse(refusal) }
  draft_store.forget(finished)
  travel.open_finished(:made(beach))
}

pub fn step(to: Spot) {
  if to == current.beach.labyrinth.raker { return }
  film.stop_rewinding()
  work(it => it.step(to))
}

pub fn step_toward(direction: Direction) {
  to = neighbor(current.beach.labyrinth.raker, direction) else return refuse(:edge)
  step(to)
}

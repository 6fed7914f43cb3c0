// The shell or rock that a maker has picked in Lay out, until it's put down or let go.
import ./current
import ./grid { Direction, Spot, neighbor }
import ./held { Held, Thing }
import ./refusal { obstacle_at }
import ./workshop

pub var held: Held? = none

// Picking what's held lets it go.
pub fn pick(thing: Thing) {
  if @held?.thing == thing { return let_go() }
  layout = workshop.draft?.layouts.now() else return
  laid_at = if thing is :shell(kind) { layout.spot_of(kind) } else { none }
  hold(thing, laid_at else layout.labyrinth.raker)
}

pub fn move_to(spot: Spot) {
  Held { thing, spot: from } = @held else return
  if spot == from { return }
  if obstacle_at(current.beach.labyrinth.ground, spot) == :edge { return workshop.refuse(:edge) }
  hold(thing, spot)
}

pub fn move_toward(direction: Direction) {
  from = @held?.spot else return
  to = neighbor(from, direction) else return workshop.refuse(:edge)
  move_to(to)
}

// The board takes the focus, so that Enter can put the thing down.
fn hold(thing: Thing, spot: Spot) {
  @held = Held { thing, spot }
  workshop.forget_refusal()
  Window.focus("board")
}

pub fn put_down() {
  Held { thing, spot } = @held else return
  workshop.change(match thing {
    :shell(kind) => :put(kind, spot)
    :rock if current.beach.labyrinth.ground.is_rock(spot) => :lift_rock(spot)
    :rock => :put_rock(spot)
  })
}

// Enter and Space aren't among the commands in keys.stet, since they have to be free to press a
// button that has the focus. So only the board and the wave lists call this.
pub fn put_down_by_key(event: KeyEvent) {
  if event.key is "Enter" | " " { put_down() }
}

pub fn take_off() {
  match @held {
    some(Held { thing: :shell(kind), .. }) => workshop.change(:take_off(kind))
    some(Held { thing: :rock, spot }) => workshop.change(:lift_rock(spot))
    none => workshop.refuse(:nothing_held)
  }
}

pub fn let_go() {
  @held = none
  workshop.forget_refusal()
}

// The box that the labyrinth is painted in. It takes the pointer, and speaks for the picture.
import ./current
import ./film
import ./grid { Spot, column_of, row_of, spot_at }
import ./hand
import ./words

// The halves of a double click or tap are at most this far apart.
const double_press_ms = 500.0
const double_press_pixels = 30.0

// A drag has to go this much of a spot past the line, or a shaky hand would step to and fro on it.
const slack = 0.15

// The pointer that's leading the raker, and the spot that it has got to.
data Leader { id: Int, spot: Spot }

// Where in the window a press was, and when.
data Press { x: F64, y: F64, time: F64 }

var hovered: Spot? = none
var press_in_dialog: Press? = none

// The step that a click would take.
pub live aim = if @hovered is some(spot) and current.can_step(spot) { some(spot) } else { none }

// A mouse that's been left on the board mustn't bend the forecast for someone who's using the keys.
pub fn ignore_pointer() { @hovered = none }

// When the sand shifts, the spot under a resting mouse isn't known until that next moves.
task forget_pointer {
  restart on film.arrivals

  loop {
    ignore_pointer()
    await Window.wait_for(["resize", "scroll"])
  }
}

// If the first half of a double click closes a dialog, the second lands on the board. Stet would
// drop its click, but the board acts before that, as the pointer goes down.
pub fn note_press_in_dialog(event: PointerEvent) {
  @press_in_dialog = Press { x: event.client_x, y: event.client_y, time: event.time_stamp }
}

fn is_meant_for_dialog(event: PointerEvent) -> Bool {
  first = @press_in_dialog else return false
  event.time_stamp - first.time < double_press_ms
    and (event.client_x - first.x).hypot(event.client_y - first.y) < double_press_pixels
}

// The column or row at a position, for a pointer that may be coming from another.
fn line_at(position: F64, from: Int?) -> Int? {
  if from is some(line) and -slack < position - F64(line) < 1.0 + slack { return line }
  position.to_int()
}

pub view Board() {
  live ground = current.beach.labyrinth.ground

  var leader: Leader? = none

  // A drag doesn't go on in a draft that has just come from another tab.
  task end_drag {
    restart on film.arrivals

    @leader = none
  }

  fn spot_under(event: PointerEvent, from: Spot? = none) -> Spot? {
    if not (0.0 <= event.x < event.width and 0.0 <= event.y < event.height) { return none }
    column = line_at(event.x / event.width * F64(@ground.columns), from.map(column_of))
    row = line_at(event.y / event.height * F64(@ground.rows), from.map(row_of))
    spot_at(try column, try row)
  }

  fn press(event: PointerEvent) {
    if event.button != 0 or is_meant_for_dialog(event) { return }
    spot = spot_under(event) else return
    if hand.held is not none {
      hand.move_to(spot)
      return hand.put_down()
    }

    current.carry_out(:step(spot))
    if spot == current.beach.labyrinth.raker { @leader = Leader { id: event.id, spot } }
  }

  fn move(event: PointerEvent) {
    @hovered = if event.touch { none } else { spot_under(event) }
    if @hovered is some(over) { hand.move_to(over) }
    Leader { id, spot: from } = @leader else return
    if event.id != id { return }
    spot = spot_under(event, from: from) else return
    if spot != from and current.can_step(spot) { current.carry_out(:step(spot)) }
    @leader = Leader { id, spot }
  }

  fn let_go(event: PointerEvent) {
    if @leader?.id == event.id { @leader = none }
  }

  // As with the commands in keys.stet, a key doesn't count while Shift is held.
  fn press_key(event: KeyEvent) {
    if event.shift { return }
    if event.key == " " { event.prevent_default() }  // It would scroll the page.
    hand.put_down_by_key(event)
  }

  <div class="stage">
    <div
      id="board"
      role="img"
      aria-label={words.description(current.beach)}
      aria-busy={not film.is_settled}
      class.aiming={@aim is not none or hand.held is not none}
      style.--columns={@ground.columns}
      style.--rows={@ground.rows}
      tabindex={if current.stage == :playing { none } else { some(-1) }}
      on.keydown={press_key(event)}
      on.pointerdown={press(event)}
      on.pointermove={move(event)}
      on.pointerleave={@hovered = none}
      on.pointerup={let_go(event)}
      on.pointercancel={let_go(event)}
    ></div>
  </div>
}

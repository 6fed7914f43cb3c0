// The box that the labyrinth is painted in. It takes the pointer, and speaks for the picture.
import ./game
import ./grid { Spot, spot_at }
import ./words

// The halves of a double click or tap are at most this far apart.
const double_press_ms = 500.0
const double_press_pixels = 30.0

// Where in the window a press was, and when.
data Press { x: F64, y: F64, time: F64 }

var hovered: Spot? = none
var press_in_dialog: Press? = none

// The step that a click would take.
pub live aim = if @hovered is some(spot) and game.beach.can_step(spot) { some(spot) } else { none }

// A mouse that's been left on the board mustn't bend the forecast for someone who's using the keys.
pub fn ignore_pointer() { @hovered = none }

// If the first half of a double click closes a dialog, the second lands on the board. Stet would
// drop its click, but the board acts before that, as the pointer goes down.
pub fn note_press_in_dialog(event: PointerEvent) {
  @press_in_dialog = Press { x: event.client_x, y: event.client_y, time: event.time_stamp }
}

fn is_meant_for_dialog(event: PointerEvent) -> Bool {
  first = @press_in_dialog else return false
  event.time_stamp - first.time < double_press_ms
    and (event.client_x - first.x).hypot(event.client_y - first.y) < double_press_pixels
}

pub view Board() {
  live ground = game.beach.labyrinth.ground

  // The pointer that's leading the raker.
  var leader: Int? = none

  fn spot_under(event: PointerEvent) -> Spot? {
    if not (0.0 <= event.x < event.width and 0.0 <= event.y < event.height) { return none }
    column = event.x / event.width * F64(@ground.columns)
    row = event.y / event.height * F64(@ground.rows)
    spot_at(try column.to_int(), try row.to_int())
  }

  fn press(event: PointerEvent) {
    if event.button != 0 or is_meant_for_dialog(event) { return }
    spot = spot_under(event) else return
    game.step(spot)
    if spot == game.beach.labyrinth.raker { @leader = event.id }
  }

  fn move(event: PointerEvent) {
    @hovered = if event.touch { none } else { spot_under(event) }
    spot = spot_under(event) else return
    if @leader == event.id and game.beach.can_step(spot) { game.step(spot) }
  }

  <div class="stage">
    <div
      id="board"
      role="img"
      aria-label={words.description(game.beach)}
      aria-busy={not game.is_settled}
      class.aiming={@aim is not none}
      style.--columns={@ground.columns}
      style.--rows={@ground.rows}
      on.pointerdown={press(event)}
      on.pointermove={move(event)}
      on.pointerleave={@hovered = none}
      on.pointerup={@leader = none}
      on.pointercancel={@leader = none}
    ></div>
  </div>
}

// The box that the labyrinth is painted in. It takes the pointer, and speaks for the picture.
import ./game
import ./grid { Spot, spot_at }
import ./words

var hovered: Spot? = none

// The step that a click would take.
pub live aim = if @hovered is some(spot) and game.beach.can_step(spot) { some(spot) } else { none }

// A mouse that's been left on the board mustn't bend the forecast for someone who's using the keys.
pub fn ignore_pointer() { @hovered = none }

pub view Board() {
  live ground = game.beach.labyrinth.ground

  // The pointer that's leading the raker.
  var leader: Int? = none

  fn spot_under(event: PointerEvent) -> Spot? {
    if not (0.0 <= event.x < event.width and 0.0 <= event.y < event.height) { return none }
    column = event.x / event.width * F64(@ground.columns)
    row = event.y / event.height * F64(@ground.rows)
    spot_at(try column.to_int(), try row.to_int())
  }

  fn press(event: PointerEvent) {
    if event.button != 0 { return }
    spot = spot_under(event) else return
    game.step(spot)
    if spot == game.beach.labyrinth.raker { @leader = event.id }
  }

  fn move(event: PointerEvent) {
    @hovered = if event.touch { none } else { spot_under(event) }
    spot = spot_under(event) else return
    if @leader == event.id and game.beach.can_step(spot) { game.step(spot) }
  }

  <div class="stage">
    <div
      id="board"
      role="img"
      aria-label={words.description(game.beach)}
      aria-busy={not game.is_settled}
      class.aiming={@aim is not none}
      style.--columns={@ground.columns}
      style.--rows={@ground.rows}
      on.pointerdown={press(event)}
      on.pointermove={move(event)}
      on.pointerleave={@hovered = none}
      on.pointerup={@leader = none}
      on.pointercancel={@leader = none}
    ></div>
  </div>
}

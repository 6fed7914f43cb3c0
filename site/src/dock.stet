// The words and buttons below the labyrinth.
import icons { Icon }
import ./game { Refusal }
import ./words

table excuse(refusal: Refusal) -> Str {
  :rock    => "There's a rock in the way."
  :edge    => "That's the edge of the labyrinth."
  :too_far => "Take one step at a time: up, down, left or right."
}

live message = game.refusal.map(refusal => "{excuse(refusal)}") else game.place.advice()

pub view Dock() {
  <footer>
    <p role="status">
      match game.outcome {
        :playing => "{@message}"
        :won => <strong>"Every shell is home!"</strong>
        :flooded => { <strong>"High tide. "</strong> {words.strays(game.beach)} }
      }
    </p>
    <div class="buttons">
      <button disabled={game.beach.steps == 0} on.click={game.undo()}>
        <Icon name={icons.undo_2}/>"Undo"
      </button>
      <button disabled={game.beach.steps == 0} on.click={game.wind_to(0)}>
        <Icon name={icons.rotate_ccw}/>"Restart"
      </button>
    </div>
  </footer>
}

import ./grid { Direction, neighbor }
import ./places { Place }

test "after any blunders, hints lead home and never go back twice" (
  seed: u16,
  blunders: List<Direction>,
) {
  var attempt = Attempt(Place.wild(:small, seed).puzzle())
  for direction in blunders {
    if neighbor(attempt.beach().labyrinth.raker, direction) is some(to) { _ = attempt.step(to) }
  }

  attempt.wind_to(hint_for(attempt).steps)
  while attempt.beach().outcome() != :won {
    hint = hint_for(attempt)
    expect hint.steps == attempt.steps
    expect attempt.step(hint.walk[0])
  }
}

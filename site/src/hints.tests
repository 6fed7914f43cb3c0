import ./book { wins_by_the_book }
import ./coast { coves }
import ./grid { Direction, neighbor }
import ./helpers/walking { walk_on }
import ./places { Place }

test "after any blunders, hints lead home and never go back twice" (
  seed: u16,
  blunders: List<Direction>,
) {
  var attempt = Attempt(Place.wild(:small, seed).puzzle())
  for direction in blunders {
    if neighbor(attempt.beach().labyrinth.raker, direction) is some(to) { _ = attempt.step(to) }
  }

  attempt.wind_to(hint_for(attempt).steps)
  while attempt.beach().outcome() != :won {
    hint = hint_for(attempt)
    expect hint.steps == attempt.steps()
    expect attempt.step(hint.walk[0])
  }
}

// Goes through every position that can still be won from here.
fn expect_steps_kept(attempt: Attempt) {
  beach = attempt.beach()
  if solver.solve(beach, 1_000_000) == :hopeless { return }
  hint = hint_for(attempt)
  expect hint.steps == attempt.steps() and wins_by_the_book(beach, hint.walk)
  for to in beach.labyrinth.ground.sand_around(beach.labyrinth.raker) {
    var longer = copy attempt
    if longer.step(to) { expect_steps_kept(longer) }
  }
}

test "on a named beach, a hint takes back no step while the game can still be won" {
  expect_steps_kept(Attempt(Place.cove(each(0..coves.size)).puzzle()))
}

// These leave the recorded walk, and the search looks at 2,370 to 5,979 positions to get home.
test "on a large beach, a hint keeps the player's own start and takes back just the blunder" {
  (seed, start, way_home, blunder) = each(
    (
      29,
      "up",
      "right right down down left right up down left left left",
      "down up down up down up",
    ),
    (93, "down left up", "down left up up up left down down left", "right left right left"),
    (770, "right up right", "left up up up down down right down right", "up down up down"),
    (193, "up", "left left right up up right down down up up up", "down up down up down up"),
  )

  var attempt = Attempt(Place.wild(:large, seed).puzzle())
  walk_on(edit attempt, start)
  kept = attempt.steps()
  expect not attempt.beach().is_won_by(attempt.puzzle.walk[kept..])
  expect hint_for(attempt).steps == kept
  walk_on(edit attempt, way_home)
  expect attempt.beach().outcome() == :won
  attempt.wind_to(kept)
  walk_on(edit attempt, blunder)
  expect solver.solve(attempt.beaches()[kept + 1], 1_000_000) == :hopeless
  expect hint_for(attempt).steps == kept
}

// The search looks at up to 67,437 positions to get home from these.
test "a hint keeps a good step, however long the search for the rest takes" {
  (seed, start, way_home) = each(
    (544, "right", "left down down left left up up down down down down"),
    (3201, "down", "down left up up up down down left up down down"),
    (3201, "left", "down down up up up down down left up down down"),
  )

  var attempt = Attempt(Place.wild(:large, seed).puzzle())
  walk_on(edit attempt, "{start} {way_home}")
  expect attempt.beach().outcome() == :won
  attempt.wind_to(1)
  expect hint_for(attempt).steps == 1
}

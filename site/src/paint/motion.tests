import random
import ../attempt { Attempt }
import ../helpers/sketches { at }
import ../places { Place }
import ../timeline { frame_at, time_after }

test "a drifting shell goes round by the grooves, and not straight to its dish" {
  // On the first beach, this walk takes the scallop from (2, 2) by (1, 2) and (1, 1) to (2, 1).
  var attempt = Attempt(Place.cove(0).puzzle())
  for to in [at(1, 2), at(1, 1), at(2, 1)] { expect attempt.step(to) }
  (washed, spot) = each((0.1, at(2, 2)), (0.55, at(1, 1)), (1.0, at(2, 1)))
  scallop = last_turn(attempt, Frame { turn: 3, walked: 1.0, washed }).drifters()[0]
  expect at(scallop.at.x.to_int_clamped(), scallop.at.y.to_int_clamped()) == spot
  expect scallop.is_home == (washed == 1.0)
}

test "a shell lies within a dish just when it's home, and none lies on another" (seed: Int) {
  var rng = random.new(seed)
  var attempt = Attempt(Place.cove(14 + rng.below(4)).puzzle())
  while attempt.beach().outcome() == :playing {
    around = attempt.beach().labyrinth.ground.sand_around(attempt.beach().labyrinth.raker)
    expect attempt.step(rng.choice(around) else panic("the raker is walled in"))
    shells = attempt.beach().shells
    tide = attempt.beach().tide
    drawn = last_turn(attempt, frame_at(time_after(attempt.steps(), tide), tide)).drifters()
    for i, shell in drawn {
      is_in_a_dish =
        shells.any(other => other.dish is some(dish) and gap(shell.at, center(dish.spot)) < 0.4)
      expect is_in_a_dish == shells[i].is_home()
      expect drawn[..i].all(other => gap(shell.at, other.at) > max(shell.size, other.size))
    }
  }
}

fn gap(a: Point, b: Point) -> F64 { (a.x - b.x).hypot(a.y - b.y) }

fn last_turn(attempt: Attempt, frame: Frame) -> Turn {
  Turn.of(:playing, attempt.beaches()[attempt.steps() - 1], attempt.beach(), frame)
}

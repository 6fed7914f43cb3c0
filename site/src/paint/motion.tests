import random
import ../attempt { Attempt }
import ../helpers/sketches { at }
import ../places { Place }
import ../timeline { frame_at, time_after }

test "a drifting shell goes round by the grooves, and not straight to its dish" {
  // On the first beach, this walk takes the scallop from (3, 3) by (2, 3) and (2, 2) to (3, 2).
  var attempt = Attempt(Place.cove(0).puzzle())
  for to in [at(2, 3), at(2, 2), at(3, 2)] { expect attempt.step(to) }
  (washed, spot) = each((0.1, at(3, 3)), (0.55, at(2, 2)), (1.0, at(3, 2)))
  scallop = last_turn(attempt, Frame { turn: 3, walked: 1.0, washed }).drifters()[0]
  expect at(1 + scallop.at.x.to_int_clamped(), 1 + scallop.at.y.to_int_clamped()) == spot
  expect scallop.is_home == (washed == 1.0)
}

test "a shell lies within a dish just when it's home, and none lies on another" (seed: Int) {
  var rng = random.new(seed)
  var attempt = Attempt(Place.cove(14 + rng.below(4)).puzzle())
  while attempt.beach().outcome() == :playing {
    around = attempt.beach().labyrinth.ground.sand_around(attempt.beach().labyrinth.raker)
    expect attempt.step(rng.choice(around) else panic("the raker is walled in"))
    shells = attempt.beach().shells
    tide = attempt.beach().tide
    drawn = last_turn(attempt, frame_at(time_after(attempt.steps(), tide), tide)).drifters()
    for i, shell in drawn {
      is_in_a_dish =
        shells.any(other => other.dish is some(dish) and gap(shell.at, center(dish.spot)) < 0.4)
      expect is_in_a_dish == shells[i].is_home()
      expect drawn[..i].all(other => gap(shell.at, other.at) > max(shell.size, other.size))
    }
  }
}

fn gap(a: Point, b: Point) -> F64 { (a.x - b.x).hypot(a.y - b.y) }

fn last_turn(attempt: Attempt, frame: Frame) -> Turn {
  Turn.of(:playing, attempt.beaches()[attempt.steps() - 1], attempt.beach(), frame)
}

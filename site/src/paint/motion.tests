import ../places { Place }
import ../sketches { at }

test "a drifting shell goes round by the grooves, and not straight to its dish" {
  // On the first beach, this walk takes the scallop from (2, 2) by (1, 2) and (1, 1) to (2, 1).
  var attempt = Attempt(Place.cove(0).puzzle())
  for to in [at(1, 2), at(1, 1), at(2, 1)] { expect attempt.step(to) }
  (washed, spot) = each((0.1, at(2, 2)), (0.55, at(1, 1)), (1.0, at(2, 1)))
  scallop = Turn.of(attempt, Frame { turn: 3, walked: 1.0, washed }).drifters()[0]
  expect at(scallop.at.x.to_int_clamped(), scallop.at.y.to_int_clamped()) == spot
  expect scallop.is_home == (washed == 1.0)
}

import ./grid { Direction, neighbor }
import ./sketches { at, sketch, try_sketch }

test "a step cuts one groove and smooths another" {
  var labyrinth = sketch(["@v", "^<"])
  labyrinth.step(at(1, 0))
  expect labyrinth.outlets == sketch([">@", "^<"]).outlets
  expect labyrinth.stream(at(1, 1)) == [at(1, 1), at(0, 1), at(0, 0), at(1, 0)]
}

test "the raker steps only to the sand beside them" {
  labyrinth = sketch([">>v", "^#@", "^<^"])
  expect labyrinth.ground.sand_around(labyrinth.raker) == [at(2, 0), at(2, 2)]
  for spot in 0..spot_count {
    expect labyrinth.can_step(spot) == (spot == at(2, 0) or spot == at(2, 2))
  }
}

test "the end of one row isn't beside the start of the next" {
  expect not sketch([">>>>>>>@", "^^^^^^^^"]).can_step(at(0, 1))
}

test "grooves that break a rule make no labyrinth" {
  expect try_sketch(["@>v", "^^<"]) is none  // There's a loop.
  expect try_sketch(["@.", "^<"]) is none    // A spot has no groove.
  expect try_sketch(["@#", "^^"]) is none    // A groove runs into a rock.
  expect try_sketch(["@>", "^<"]) is none    // A groove leaves the beach.
}

test "after any walk, every stream ends at the raker" (walk: List<Direction>) {
  var labyrinth = sketch(["@<<<", "^#^^", "^<<^"])
  for direction in walk {
    to = neighbor(labyrinth.raker, direction) else continue
    if labyrinth.can_step(to) { labyrinth.step(to) }
  }

  for spot in labyrinth.ground.sand() { expect labyrinth.stream(spot).last() == labyrinth.raker }
}

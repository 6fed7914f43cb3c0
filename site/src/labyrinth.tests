import ./grid { Direction, neighbor }
import ./helpers/sketches { at, rows_of, sketch, try_sketch }

test "a step cuts one groove and smooths another" {
  var labyrinth = sketch(["@v", "^<"])
  labyrinth.step(at(2, 1))
  expect labyrinth.outlets == sketch([">@", "^<"]).outlets
  expect labyrinth.stream(at(2, 2)) == [at(2, 2), at(1, 2), at(1, 1), at(2, 1)]
}

test "the raker steps only to the sand beside them" {
  labyrinth = sketch([">>v", "^#@", "^<^"])
  expect labyrinth.ground.sand_around(labyrinth.raker) == [at(3, 1), at(3, 3)]
  for spot in 0..spot_count {
    expect labyrinth.can_step(spot) == (spot == at(3, 1) or spot == at(3, 3))
  }
}

test "the end of one row isn't beside the start of the next" {
  expect not sketch([">>>>>>>@", "^^^^^^^^"]).can_step(at(1, 2))
}

test "grooves that break a rule make no labyrinth" {
  expect try_sketch(["@>v", "^^<"]) is none  // There's a loop.
  expect try_sketch(["@.", "^<"]) is none    // A spot has no groove.
  expect try_sketch(["@#", "^^"]) is none    // A groove runs into a rock.
  expect try_sketch(["@>", "^<"]) is none    // A groove leaves the beach.
}

test "after any walk, every stream ends at the raker" (walk: List<Direction>) {
  var labyrinth = sketch(["@<<<", "^#^^", "^<<^"])
  for direction in walk {
    to = neighbor(labyrinth.raker, direction) else continue
    if labyrinth.can_step(to) { labyrinth.step(to) }
  }

  for spot in labyrinth.ground.sand() { expect labyrinth.stream(spot).last() == labyrinth.raker }
}

// The rows are parted by spaces.
fn rocked(rows: Str, column: Int, row: Int) -> Text {
  (before, spot) = (sketch(rows.words().list()), at(column, row))
  after = if before.ground.is_sand(spot) {
    before.with_rock(spot)
  } else {
    before.without_rock(spot)
  }

  rows_of(after else return "refused").join(" ")
}

test "a rock takes its spot's groove, and turns those that drained through it" {
  expect rocked("@<< ^<<", 3, 1) == "@<# ^<<"
  expect rocked("@<< ^<<", 2, 1) == "@#v ^<<"
  expect rocked("@<<< ^>^^ ^<<<", 2, 1) == "@#v< ^>v^ ^<<<"  // Only the two nearest have to turn.
  expect rocked("@<< ^#^ ^<^", 2, 1) == "@#v ^#v ^<<"        // The stream runs backward.
  expect rocked("@v< ^<< ^^<", 2, 2) == "@<< ^#^ ^<<"        // Three streams met here.
}

test "a rock can't cut sand off, though it can leave the raker no sand but their own" {
  expect rocked("@<<", 2, 1) == "refused"
  expect rocked("@<# ^^< #^^", 2, 2) == "refused"  // The corners touch, but no groove is diagonal.
  expect rocked("@<", 2, 1) == "@#"
}

test "a lifted rock's groove tries up, right, down and left, and needs sand" {
  expect rocked("@<< ^#^ ^<<", 2, 2) == "@<< ^^^ ^<<"
  expect rocked("@#v ^#v ^<<", 2, 2) == "@#v ^>v ^<<"
  expect rocked("@## ^## ^<<", 2, 2) == "@## ^v# ^<<"
  expect rocked("@## ^## ^##", 2, 2) == "@## ^<# ^##"
  expect rocked("@## ^## ^##", 3, 2) == "refused"
}

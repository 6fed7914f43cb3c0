import ./book { is_solved_by_the_book }
import ./grid { Spot }
import ./helpers/samples { code_of, rhys_name, rhys_parcel }
import ./helpers/sketches { at, rows_of, sketch }
import ./helpers/walking { walk_from }
import ./layout { Piece, Plan }
import ./places { Place }
import ./shells { Dish }

fn opens(parcel: Parcel) -> Bool { Place.from_code(code_of(parcel)) is not none }

test "an address opens the beach that it holds" {
  place = Place.from_code(code_of(rhys_parcel())) else panic("it names no beach")
  start = place.puzzle().start
  expect place.title() == rhys_name and place.code() == code_of(rhys_parcel())
  expect rows_of(start.labyrinth) == [">>v<#", "^v<^<", "^>vv@", "^#>>^"]
  expect start.tide == Tide { stride: 3, waves: 2, reach: 4 }
  expect start.shells == [
    Shell { kind: :scallop, spot: at(2, 3), dish: Dish { spot: at(3, 2), shape: :saucer } },
    Shell { kind: :mussel, spot: at(4, 4), dish: Dish { spot: at(4, 2), shape: :bowl } },
  ]
  expect is_solved_by_the_book(place.puzzle()) and place.next(77).code() == "medium-77"
}

test "an address that's cut short, or has grown, names no beach" {
  code = code_of(rhys_parcel())
  for size in 0..code.size { expect Place.from_code(code[..size]) is none }
  for extra in ["A", "AAAA", "-", "="] { expect Place.from_code(code + extra) is none }
}

test "an address names no beach if its grooves loop, or its walk doesn't solve it" {
  var looped = rhys_parcel(), astray = rhys_parcel(), jumping = rhys_parcel()
  looped.plan.outlets[at(1, 3)] = at(1, 4)
  astray.walk = walk_from(at(5, 3), "left down left up up right")
  jumping.walk[4] = at(1, 1)
  expect not opens(looped) and not opens(astray) and not opens(jumping)
}

// The raker paces at the end of one long stream, and a scallop floats down from its head.
fn canal(
  columns: Int = 7,
  rows: Int = 6,
  stride: Few = 2,
  reach: Few = 1,
  steps: Int = 2,
) -> Parcel {
  lines = List.filled_by(rows, row => if row == 0 {
    "@" + "<".repeat(columns - 1)
  } else {
    "^".repeat(columns)
  })

  labyrinth = sketch(lines.map(line => line[..]))
  head = at(columns, rows)
  scallop = Shell { kind: :scallop, spot: head }
  Parcel {
    name: "Canal",
    plan: Plan.of(Beach(labyrinth, [scallop], Tide { stride, waves: 1, reach })),
    dishes: [Dish { spot: labyrinth.stream(head)[steps / stride * reach] }],
    walk: List.filled_by(steps, step => at(1, 2 - step % 2)),
  }
}

test "each limit holds, up to its very edge" {
  expect opens(canal()) and not opens(canal(columns: 8)) and not opens(canal(rows: 7))
  expect opens(canal(stride: 5, steps: 10)) and not opens(canal(stride: 5, steps: 15))
  expect not opens(canal(stride: 1)) and not opens(canal(stride: 6, steps: 6))
  expect opens(canal(reach: 6)) and not opens(canal(reach: 7))
  expect opens(canal(steps: 12)) and not opens(canal(steps: 14))
}

test "the walk has to end with the wave that wins" {
  expect not opens(Parcel { ..canal(), walk: canal(steps: each(3, 4)).walk })
  expect not opens(Parcel { ..canal(), walk: [] })
}

// The canal, with a second shell that its walk also takes home.
fn with_second(piece: Piece, dish: Spot, reach: Few = 1, steps: Int = 4) -> Parcel {
  var parcel = canal(reach: reach, steps: steps)
  parcel.plan.pieces.push(piece)
  parcel.dishes.push(Dish { spot: dish })
  parcel
}

test "an address can't hold what making refuses" {
  expect opens(with_second(Piece { kind: :snail, spot: at(6, 6) }, at(6, 5)))
  for refused in [
    with_second(Piece { kind: :scallop, spot: at(6, 6) }, at(6, 5)),  // Two of a kind.
    with_second(Piece { kind: :snail, spot: at(7, 6) }, at(7, 5)),  // Two on a spot.
    with_second(Piece { kind: :snail, spot: at(7, 5) }, at(7, 4)),  // Two dishes on a spot.
    with_second(Piece { kind: :snail, spot: at(6, 6) }, at(6, 6)),  // A dish at its shell's start.
    with_second(Piece { kind: :snail, spot: at(8, 6) }, at(8, 5)),  // Off the beach.
    Parcel { ..canal(), plan: Plan { ..canal().plan, pieces: [] }, dishes: [] },
  ] {
    expect not opens(refused)
  }

  // The first wave takes a shell from the raker's start, or from beside it, to the raker's feet.
  for (start, is_allowed) in [(at(2, 1), true), (at(1, 1), false)] {
    var parcel = canal(stride: 3, reach: 2, steps: 3)
    parcel.plan.pieces[0].spot = start
    parcel.dishes[0].spot = at(1, 2)
    expect opens(parcel) == is_allowed
  }
}

test "a name has 1 to 30 characters, however many bytes they take" {
  for character in ["a", "я", "貝", "🐚", "कि", "👩‍👩‍👧"] {
    expect opens(Parcel { ..canal(), name: character.repeat(30) })
    expect not opens(Parcel { ..canal(), name: character.repeat(31) })
  }

  expect not opens(Parcel { ..canal(), name: each("", " ", "\u{3000}\u{200b}") })
}

test "whatever is changed in an address, it names no beach, or a fair one that has just that code" {
  code = code_of(rhys_parcel())
  for i in 0..code.size {
    for typo in "ABCDEFGHIJKLMNOPQRSTUVWXYZabcdefghijklmnopqrstuvwxyz0123456789-_".chars {
      changed = "{code[..i]}{typo}{code[i + 1..]}"
      place = Place.from_code(changed) else continue
      expect is_solved_by_the_book(place.puzzle()) and place.code() == changed
    }
  }
}

import ./grid { column_of, row_of }

const recipe = Recipe {
  columns: 5,
  rows: 4,
  rocks: 3,
  dishes: [:bowl, :saucer, :bowl],
  tide: Tide { stride: 3, waves: 3, reach: 4 },
}

// Plays the recorded walk as the spec tells it, with none of the game's own rules.
fn is_solved_by_the_book(puzzle: Puzzle) -> Bool {
  start = puzzle.start
  var grooves: List<Spot?> = copy start.labyrinth.outlets
  var raker = start.labyrinth.raker, shells = copy start.shells
  for step, to in puzzle.walk {
    gap = (column_of(to) - column_of(raker)).abs() + (row_of(to) - row_of(raker)).abs()
    if gap != 1 or grooves[to] is none { return false }
    grooves[raker] = to
    grooves[to] = none
    raker = to
    if step % 3 != 2 { continue }
    for edit shell in shells {
      for moved in 0..4 {
        if shell.spot == shell.dish.spot and (moved == 0 or shell.dish.shape == :bowl) { break }
        shell.spot = grooves[shell.spot] else shell.spot
      }
    }
  }

  puzzle.walk.size == 9 and shells.all(shell => shell.spot == shell.dish.spot)
}

test "a beach is solved by the walk that it was made from" (seed: Int) {
  expect is_solved_by_the_book(make(recipe, seed))
}

test "a beach follows its recipe, and nothing starts on top of anything else" (seed: Int) {
  start = make(recipe, seed).start
  expect start.labyrinth.ground.sand().size == 17 and start.tide == recipe.tide
  expect start.shells.map(shell => shell.dish.shape) == recipe.dishes
  var spots: List<Spot> = [start.labyrinth.raker]
  for shell in start.shells { spots.extend([shell.spot, shell.dish.spot]) }
  expect Set.of(spots).size == 7 and spots.all(spot => start.labyrinth.ground.is_sand(spot))
}

test "the seed decides the beach" {
  expect make(recipe, 1).walk == make(recipe, 1).walk
  expect make(recipe, 1).walk != make(recipe, 2).walk
}

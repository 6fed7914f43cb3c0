import ./book { is_solved_by_the_book }

const recipe = Recipe {
  columns: 5,
  rows: 4,
  rocks: 3,
  dishes: [:bowl, :saucer, :bowl],
  tide: Tide { stride: 3, waves: 3, reach: 4 },
}

test "a beach is solved by the walk that it was made from" (seed: Int) {
  expect is_solved_by_the_book(generate(recipe, seed))
}

test "a beach follows its recipe, and nothing starts on top of anything else" (seed: Int) {
  start = generate(recipe, seed).start
  expect start.labyrinth.ground.sand().size == 17 and start.tide == recipe.tide
  expect start.shells.map(shell => dish_of(shell).shape) == recipe.dishes
  var spots: List<Spot> = [start.labyrinth.raker]
  for shell in start.shells { spots.extend([shell.spot, dish_of(shell).spot]) }
  expect Set.of(spots).size == 7 and spots.all(spot => start.labyrinth.ground.is_sand(spot))
}

test "the seed decides the beach" {
  expect generate(recipe, 1).walk == generate(recipe, 1).walk
  expect generate(recipe, 1).walk != generate(recipe, 2).walk
}

test "no shell starts upstream of its dish, where it would need no help" (seed: Int) {
  start = generate(recipe, seed).start
  for shell in start.shells {
    expect not start.labyrinth.stream(shell.spot).has(dish_of(shell).spot)
  }
}

fn dish_of(shell: Shell) -> Dish { shell.dish else panic("a shell has no dish") }

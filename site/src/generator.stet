// Generates the named, daily and wild beaches. It records a stroll through a random labyrinth, sees
// where the waves leave the shells, and sets the dishes there.
import random { Rng }
import ./beach { Beach, Few, Tide }
import ./grid { Extent, Ground, Spot, spot_count }
import ./labyrinth { Labyrinth }
import ./puzzle { Puzzle }
import ./shells { Dish, Kind, Shape, Shell }
import ./solver

const most_tries = 5000
const shortcut_effort = 4000

// There's one shell for each of `dishes`.
pub data Recipe { columns: Extent, rows: Extent, rocks: Size, dishes: List<Shape>, tide: Tide }

// The waves of the recorded walk take whatever starts at `from`, and one of them leaves it at `to`.
data Journey { from: Spot, to: Spot }

spec fn are_on_sand(trips: [Journey], ground: Ground) -> Bool {
  every trip in trips { ground.is_sand(trip.from) and ground.is_sand(trip.to) }
}

// The same recipe and seed always give the same puzzle.
pub fn generate(recipe: Recipe, seed: Int) -> Puzzle {
  var rng = random.new(seed)
  for _ in 0..most_tries {
    if try_recipe(recipe, edit rng) is some(puzzle) and not has_shortcut(puzzle.start) {
      return puzzle
    }
  }

  panic("this recipe makes no beach")
}

fn try_recipe(recipe: Recipe, edit rng: Rng) -> Puzzle? {
  bare = Ground { columns: recipe.columns, rows: recipe.rows }
  labyrinth = try carve(Ground { ..bare, rocks: rng.sample(bare.sand(), recipe.rocks) }, edit rng)
  walk = stroll(labyrinth, recipe.tide.steps(), edit rng)
  var options = journeys(labyrinth, walk, recipe.tide)
  rng.shuffle(edit options)
  shells = try place_shells(options, recipe.dishes, labyrinth.raker)

  // A bowl may catch its shell before the wave that it was set for, so this can still be refused.
  Puzzle.of(Beach(labyrinth, shells, recipe.tide), walk)
}

// Grows the grooves upstream from the raker. It's none if the rocks cut off some of the sand.
fn carve(ground: Ground, edit rng: Rng) -> Labyrinth? {
  raker = try rng.choice(ground.sand())
  var outlets = List<Spot?>.filled(spot_count, none)
  var heads: List<Spot> = [raker]
  while not heads.is_empty() {
    // Going on from the newest head makes a stream wind, and any other makes it branch.
    index = if rng.chance(0.75) { heads.size - 1 } else { rng.below(heads.size) }
    head = heads[index]
    smooth = ground.sand_around(head).filter(spot => spot != raker and outlets[spot] is none)
    if rng.choice(smooth) is some(spot) {
      outlets[spot] = head
      heads.push(spot)
    } else {
      _ = heads.remove(index)
    }
  }

  Labyrinth.of(ground, raker, outlets)
}

// A random walk that prefers sand that it hasn't trodden yet.
fn stroll(labyrinth: Labyrinth, steps: Int, edit rng: Rng) -> List<Spot> {
  var trail: List<Spot> = [labyrinth.raker]
  for step in 0..steps {
    around = labyrinth.ground.sand_around(trail[step])
    choice = rng.weighted(around.map(spot => if trail.has(spot) { 1.0 } else { 6.0 })) else break
    trail.push(around[choice])
  }

  trail[1..]
}

// This leaves out any journey that the grooves would make without the raker's help.
fn journeys(start: Labyrinth, walk: [Spot], tide: Tide) -> List<Journey> {
  claim are_on_sand(result, start.ground)

  var labyrinth = copy start, found = List<Journey>()
  var adrift = start.ground.sand().map(spot => Journey { from: spot, to: spot })
  for stretch in walk.chunks(tide.stride) {
    invariant are_on_sand(adrift, start.ground) and are_on_sand(found, start.ground)

    // allow(slow-guard): the guard looks through just a handful of rocks.
    for to in stretch { labyrinth.step(to) }
    for edit journey in adrift {
      stream = labyrinth.stream(journey.to)
      journey.to = stream[min(tide.reach, stream.size - 1)]
    }

    found.extend(adrift)
  }

  found.filter(journey => not start.stream(journey.from).has(journey.to))
}

// Takes the first journeys that give the raker, each shell and each dish a spot to itself.
fn place_shells(options: [Journey], dishes: [Shape], raker: Spot) -> List<Shell>? {
  claim if result is some(laid) {
    every shell in laid {
      shell.dish is some(dish) and options.has(Journey { from: shell.spot, to: dish.spot })
    }
  }

  var shells = List<Shell>(), taken: List<Spot> = [raker]
  for i, shape in dishes {
    journey = try options.first_where(it => not taken.has(it.from) and not taken.has(it.to))
    taken.extend([journey.from, journey.to])
    dish = Dish { spot: journey.to, shape }
    shells.push(Shell { kind: Kind.all[i], spot: journey.from, dish })
  }

  shells
}

// Whether a quick search can win with a wave to spare.
fn has_shortcut(beach: Beach) -> Bool {
  waves = Few.of(beach.tide.waves - 1) else return false
  hurried = Beach(beach.labyrinth, beach.shells, Tide { ..beach.tide, waves })
  solver.solve(hurried, shortcut_effort) is :found(_)
}

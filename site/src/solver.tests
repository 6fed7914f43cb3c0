import random
import ./beach { Tide }
import ./helpers/sketches { at, sketch }
import ./places { CoveIndex, Place }
import ./shells { Dish, Kind, Shape, Shell }

// Tries every walk, and takes none of the solver's shortcuts.
fn can_be_won(beach: Beach) -> Bool {
  around = beach.labyrinth.ground.sand_around(beach.labyrinth.raker)
  beach.outcome() == :won or around.any(to => beach.after(to) is some(next) and can_be_won(next))
}

// The shells and dishes fall anywhere, so many of these beaches can't be won.
fn scattered(seed: Int) -> Beach {
  var rng = random.new(seed), shells = List<Shell>()
  labyrinth = sketch([">>>v", "^#v<", "^<>@"])
  for kind in Kind.all[..rng.between(1, 3)] {
    spots = rng.sample(labyrinth.ground.sand(), 2)
    dish = Dish { spot: spots[1], shape: Shape.all[rng.below(2)] }
    shells.push(Shell { kind, spot: spots[0], dish })
  }

  Beach(labyrinth, shells, Tide { stride: 2, waves: rng.between(1, 4), reach: rng.between(1, 4) })
}

test "the solver finds a walk exactly when there is one" (seed: Int) {
  beach = scattered(seed)
  match solve(beach, 100_000) {
    :found(walk) => expect beach.is_won_by(walk)
    :hopeless => expect not can_be_won(beach)
    :gave_up => panic("a beach this small has fewer positions than that")
  }
}

// This starts partway through a game, where there are few enough steps left to try every walk.
test "the solver misses no way home in the last steps of a named beach" (
  index: CoveIndex,
  seed: Int,
) {
  puzzle = Place.cove(index).puzzle()
  var rng = random.new(seed), beach = copy puzzle.start
  for to in puzzle.walk[..max(puzzle.walk.size - 6, 0)] {
    beach = beach.after(to) else panic("the step was refused")
  }

  while beach.outcome() == :playing {
    expect (solve(beach, 100_000) is :found(_)) == can_be_won(beach)
    around = beach.labyrinth.ground.sand_around(beach.labyrinth.raker)
    beach = beach.after(around[rng.below(around.size)]) else panic("the step was refused")
  }
}

test "running out of effort isn't mistaken for having no hope" {
  scallop = Shell { kind: :scallop, spot: at(1, 1), dish: Dish { spot: at(3, 1) } }
  beach = Beach(sketch([">@<"]), [scallop], Tide { stride: 3, waves: 1, reach: 2 })
  expect solve(beach, 2) == :gave_up
  expect solve(beach, 100) == :found([at(3, 1), at(2, 1), at(3, 1)])
}

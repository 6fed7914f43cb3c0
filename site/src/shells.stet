// Shells, their dishes, and the way that a wave carries them.
import ./grid { Ground, Spot }
import ./labyrinth { Labyrinth }

pub type Kind = scallop | mussel | snail | auger

// A bowl catches its shell as that goes by. A saucer is flat, so its shell has to stop on it.
pub type Shape = bowl | saucer
pub data Dish { spot: Spot, shape: Shape = :bowl }

// A shell takes no notice of other shells, or of their dishes. It lacks a dish of its own only on a
// beach that's being made.
pub data Shell { key kind: Kind, spot: Spot, dish: Dish? = none }

pub fn Shell.is_home(self) -> Bool { @dish?.spot == @spot }

pub spec fn Shell.is_on_sand(self, ground: Ground) -> Bool {
  ground.is_sand(@spot) and if @dish is some(dish) { ground.is_sand(dish.spot) }
}

// The spots that a wave of this reach takes the shell through, starting with the one it's on.
pub fn Shell.route(self, labyrinth: Labyrinth, reach: Size) -> List<Spot> {
  claim 1 <= result.size <= reach + 1 and result[0] == @spot
  claim every i in 1..result.size { labyrinth.outlets[result[i - 1]] == result[i] }

  // It never leaves its dish or passes its bowl, and nothing else but the raker stops it early.
  spec end = result[result.size - 1]
  claim if @dish?.spot == @spot { result.size == 1 }
  claim every i in 1..result.size { @dish != Dish { spot: result[i - 1], shape: :bowl } }
  claim if result.size <= reach and @dish?.spot != @spot {
    end == labyrinth.raker
      or @dish == Dish { spot: end, shape: :bowl }
      or not labyrinth.ground.is_sand(@spot)
  }

  var spots: List<Spot> = [@spot], spot = @spot
  if @is_home() { return spots }
  while spots.size <= reach
      and not (@dish is some(dish) and dish.spot == spot and dish.shape == :bowl) {
    invariant spots.size >= 1 and spots[spots.size - 1] == spot

    spot = labyrinth.outlets[spot] else break
    spots.push(spot)
  }

  spots
}

pub fn Shell.carried(self, labyrinth: Labyrinth, reach: Size) -> Shell {
  claim @route(labyrinth, reach).last() == result.spot
  claim result.kind == @kind and result.dish == @dish
  claim if labyrinth.ground.is_sand(@spot) { labyrinth.ground.is_sand(result.spot) }

  route = @route(labyrinth, reach)
  Shell { ..self, spot: route[route.size - 1] }
}

import random
import ./book { Book }
import ./coast { coves }
import ./helpers/sketches { at, sketch }
import ./places { Place }
import ./shells { Dish, Shape }

// One stream runs along the top row and back along the bottom one. A scallop is at its head.
fn hairpin(dish: Spot, shape: Shape, tide: Tide) -> Beach {
  scallop = Shell { kind: :scallop, spot: at(1, 1), dish: Dish { spot: dish, shape } }
  Beach(sketch([">>>v", "@<<<"]), [scallop], tide)
}

fn walked(start: Beach, walk: [Spot]) -> Beach {
  var beach = start
  for to in walk { beach = beach.after(to) else panic("the step was refused") }
  beach
}

const usual = Tide { stride: 2, waves: 2, reach: 3 }
const there_and_back: List<Spot> = [at(2, 2), at(1, 2)]

test "shells wait for the wave, which carries them its reach" {
  start = hairpin(at(3, 2), :bowl, usual)
  expect walked(start, [at(2, 2)]).shells[0].spot == at(1, 1)
  expect walked(start, there_and_back).shells[0].spot == at(4, 1)
}

test "a bowl catches its shell in passing, and a saucer doesn't" {
  expect walked(hairpin(at(3, 1), :bowl, usual), there_and_back).outcome() == :won
  expect walked(hairpin(at(3, 1), :saucer, usual), there_and_back).shells[0].spot == at(4, 1)
  expect walked(hairpin(at(4, 1), :saucer, usual), there_and_back).outcome() == :won
}

test "a shell takes the groove that was cut by the very last step, and stops at the raker" {
  beach = walked(hairpin(at(4, 1), :bowl, usual), [at(1, 1), at(1, 2)])
  expect beach.shells[0].spot == at(1, 2)
}

test "a shell passes over another's bowl, and one that's home stays there" {
  scallop = Shell { kind: :scallop, spot: at(1, 1), dish: Dish { spot: at(3, 2) } }
  mussel = Shell { kind: :mussel, spot: at(2, 1), dish: Dish { spot: at(3, 1) } }
  first = walked(Beach(sketch([">>>v", "@<<<"]), [scallop, mussel], usual), there_and_back)
  expect first.shells.map(shell => shell.spot) == [at(4, 1), at(3, 1)]
  expect first.outcome() == :playing
  expect walked(first, there_and_back).outcome() == :won
}

test "a shell with no dish goes the wave's whole reach, and is never home" {
  start = Beach(sketch([">>>v", "@<<<"]), [Shell { kind: :snail, spot: at(1, 1) }], usual)
  expect walked(start, there_and_back).shells[0].spot == at(4, 1)
  expect walked(start, there_and_back + there_and_back).outcome() == :flooded
}

test "the tide is high after the last wave, and the raker can't go on" {
  start = hairpin(at(2, 1), :saucer, usual)
  expect walked(start, there_and_back + [at(2, 2)]).outcome() == :playing
  flooded = walked(start, there_and_back + there_and_back)
  expect flooded.outcome() == :flooded and flooded.after(at(2, 2)) is none
}

test "a winning walk is neither cut short, too long, nor a jump" {
  start = hairpin(at(3, 1), :bowl, usual)
  expect start.is_won_by(there_and_back)
  expect not start.is_won_by([at(2, 2)])
  expect not start.is_won_by(there_and_back + [at(2, 2)])
  expect not start.is_won_by([at(3, 2), at(2, 2)])
}

// Each walk follows the recorded one for a while and then strays, so that some win and some just
// miss.
test "every named beach plays as the book says" (seed: Int) {
  var rng = random.new(seed)
  for index in 0..coves.size {
    puzzle = Place.cove(index).puzzle()
    faithful = rng.below(puzzle.walk.size + 1)
    var beach = copy puzzle.start, book = Book.of(puzzle.start), walk = List<Spot>()
    while not book.is_over() {
      expect beach.outcome() == :playing and not puzzle.start.is_won_by(walk)
      to = if walk.size < faithful { puzzle.walk[walk.size] } else { rng.below(spot_count) }
      expect book.step(to) == (beach.after(to) is not none)
      beach = beach.after(to) else continue
      walk.push(to)
      expect Book.of(beach) == book
    }

    expect beach.outcome() == if book.is_won() { :won } else { :flooded }
    expect puzzle.start.is_won_by(walk) == book.is_won()
  }
}

// The game as SPEC.md and README.md tell it, with none of the game's own rules. Keep it that way,
// or one slip would change both.
import ./beach { Beach, Tide }
import ./grid { Spot }
import ./puzzle { Puzzle }
import ./shells { Shell }

pub data Book { grooves: List<Spot?>, raker: Spot, shells: List<Shell>, tide: Tide, steps: Int }

pub fn Book.of(beach: Beach) -> Book {
  Book {
    grooves: beach.labyrinth.outlets,
    raker: beach.labyrinth.raker,
    shells: beach.shells,
    tide: beach.tide,
    steps: beach.steps,
  }
}

pub fn Book.is_won(self) -> Bool { @shells.all(shell => shell.dish?.spot == shell.spot) }
pub fn Book.is_over(self) -> Bool { @is_won() or @steps == @tide.stride * @tide.waves }

// Returns false if the step isn't allowed.
pub fn Book.step(edit self, to: Spot) -> Bool {
  gap = (to % 8 - @raker % 8).abs() + (to / 8 - @raker / 8).abs()
  if @is_over() or gap != 1 or @grooves[to] is none { return false }
  @grooves[@raker] = to
  @grooves[to] = none
  @raker = to
  @steps += 1
  if @steps % @tide.stride != 0 { return true }
  for edit shell in @shells {
    for moved in 0..@tide.reach {
      if shell.dish?.spot == shell.spot and (moved == 0 or shell.dish?.shape == :bowl) { break }
      shell.spot = @grooves[shell.spot] else shell.spot
    }
  }

  true
}

// A maker chooses this spot, which is on the beach, for the rock. Returns false if that's refused.
pub fn Book.choose_for_rock(edit self, spot: Spot) -> Bool {
  if spot == @raker or @shells.any(shell => shell.spot == spot) { return false }
  if @grooves[spot] is none {
    @grooves[spot] = @sand_beside(spot).first() else return false
    return true
  }

  var after = copy self
  after.grooves[spot] = none
  loop {
    var dry = List<Spot>()
    for other in 0..64 {
      if after.grooves[other] is not none and not after.drains(other) { dry.push(other) }
    }

    if dry.is_empty() { break }
    turned = dry
        .filter(it => after.sand_beside(it).any(next => after.drains(next)))
        .min_by(it => (@flow_from(it).find(spot) else panic("it didn't drain that way"), it))
      else return false
    after.grooves[turned] = after.sand_beside(turned).first_where(next => after.drains(next))
  }

  @grooves = after.grooves
  true
}

fn Book.sand_beside(self, spot: Spot) -> List<Spot> {
  [spot - 8, spot + 1, spot + 8, spot - 1]
    .filter_map(it => Spot.of(it))
    .filter(it => it % 8 == spot % 8 or it / 8 == spot / 8)
    .filter(it => it == @raker or @grooves[it] is not none)
}

fn Book.flow_from(self, spot: Spot) -> List<Spot> {
  if @grooves[spot] is some(next) { [spot] + @flow_from(next) } else { [spot] }
}

fn Book.drains(self, spot: Spot) -> Bool { @flow_from(spot).last() == @raker }

pub fn wins_by_the_book(beach: Beach, walk: [Spot]) -> Bool {
  var book = Book.of(beach)
  for to in walk {
    if not book.step(to) { return false }
  }

  book.is_won()
}

// A recorded walk needs every wave.
pub fn is_solved_by_the_book(puzzle: Puzzle) -> Bool {
  tide = puzzle.start.tide
  puzzle.walk.size == tide.stride * tide.waves and wins_by_the_book(puzzle.start, puzzle.walk)
}

// The game as SPEC.md and README.md tell it, with none of the game's own rules. Keep it that way,
// or one slip would change both.
import ./beach { Beach, Tide }
import ./grid { Spot }
import ./puzzle { Puzzle }
import ./shells { Shell }

pub data Book { grooves: List<Spot?>, raker: Spot, shells: List<Shell>, tide: Tide, steps: Int }

pub fn Book.of(beach: Beach) -> Book {
  Book {
    grooves: beach.labyrinth.outlets,
    raker: beach.labyrinth.raker,
    shells: beach.shells,
    tide: beach.tide,
    steps: beach.steps,
  }
}

pub fn Book.is_won(self) -> Bool { @shells.all(shell => shell.dish?.spot == shell.spot) }
pub fn Book.is_over(self) -> Bool { @is_won() or @steps == @tide.stride * @tide.waves }

// Returns false if the step isn't allowed.
pub fn Book.step(edit self, to: Spot) -> Bool {
  gap = (to % 8 - @raker % 8).abs() + (to / 8 - @raker / 8).abs()
  if @is_over() or gap != 1 or @grooves[to] is none { return false }
  @grooves[@raker] = to
  @grooves[to] = none
  @raker = to
  @steps += 1
  if @steps % @tide.stride != 0 { return true }
  for edit shell in @shells {
    for moved in 0..@tide.reach {
      if shell.dish?.spot == shell.spot and (moved == 0 or shell.dish?.shape == :bowl) { break }
      shell.spot = @grooves[shell.spot] else shell.spot
    }
  }

  true
}

pub fn wins_by_the_book(beach: Beach, walk: [Spot]) -> Bool {
  var book = Book.of(beach)
  for to in walk {
    if not book.step(to) { return false }
  }

  book.is_won()
}

// A recorded walk needs every wave.
pub fn is_solved_by_the_book(puzzle: Puzzle) -> Bool {
  tide = puzzle.start.tide
  puzzle.walk.size == tide.stride * tide.waves and wins_by_the_book(puzzle.start, puzzle.walk)
}

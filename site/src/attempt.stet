// A player's try at a beach, which can be wound back and forth.
import ./beach { Beach }
import ./grid { Spot }
import ./puzzle { Puzzle }

// `beaches[n]` is the beach after n steps. Those beyond `steps` have been undone, and are kept for
// Redo and so that the picture can play them backward.
pub type Attempt {
  pub readonly puzzle: Puzzle,
  pub readonly beaches: List<Beach>,
  pub readonly steps: Int,
}
  claim 0 <= @steps < @beaches.size
  claim identical(@beaches[0], @puzzle.start)
  // No amount of undoing and redoing gains a step on the tide.
  claim every n in 0..@beaches.size { @beaches[n].steps == n }

pub fn Attempt.new(puzzle: Puzzle) -> Attempt {
  Attempt { puzzle, beaches: [puzzle.start], steps: 0 }
}

pub fn Attempt.beach(self) -> read Beach { @beaches[@steps] }

// Returns false if the step isn't allowed.
pub fn Attempt.step(edit self, to: Spot) -> Bool {
  spec before = (old @beaches)[old @steps]
  claim result == before.can_step(to)
  claim if result { before.after(to) == @beaches[@steps] } else { identical(self, old self) }
  claim every n in 0..=old @steps { identical(@beaches[n], (old @beaches)[n]) }

  next = @beach().after(to) else return false
  @beaches.truncate(@steps + 1)
  @beaches.push(next)
  @steps += 1
  true
}

// Goes back or forward to the beach after this many steps, or as near to it as there is.
pub fn Attempt.wind_to(edit self, steps: Int) {
  claim identical(@beaches, old @beaches)
  claim if 0 <= steps < @beaches.size { @steps == steps }

  @steps = steps.clamp(0, @beaches.size - 1)
}

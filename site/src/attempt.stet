// A player's try at a beach, which can be wound back and forth.
import ./beach { Beach }
import ./grid { Spot }
import ./puzzle { Puzzle }

// `beaches[n]` is the beach after n steps. Those beyond `steps` have been undone, and are kept for
// Redo and so that the picture can play them backward.
pub type Attempt {
  pub readonly puzzle: Puzzle,
  pub readonly beaches: List<Beach>,
  pub readonly steps: Int,
  // Where the walk stood before a Restart, for as long as Undo can take that back.
  pub readonly restarted_from: Int? = none,
  pub readonly is_hinted: Bool = false,
}
  claim 0 <= @steps < @beaches.size
  claim if @restarted_from is some(stood) { @steps == 0 and 0 < stood < @beaches.size }
  claim identical(@beaches[0], @puzzle.start)
  // No amount of undoing and redoing gains a step on the tide.
  claim every n in 0..@beaches.size { @beaches[n].steps == n }
  // Each beach is what one allowed step makes of the one before it.
  claim every n in 1..@beaches.size {
    @beaches[n - 1].after(@beaches[n].labyrinth.raker) == @beaches[n]
  }
  // The player is always on the ground and under the tide that they were given.
  claim every beach in @beaches {
    beach.labyrinth.ground == @puzzle.start.labyrinth.ground and beach.tide == @puzzle.start.tide
  }

pub fn Attempt.new(puzzle: Puzzle) -> Attempt {
  claim identical(result.puzzle, puzzle) and result.beaches.size == 1 and not result.is_hinted

  Attempt { puzzle, beaches: [puzzle.start], steps: 0 }
}

pub fn Attempt.beach(self) -> read Beach { @beaches[@steps] }

// Returns false if the step isn't allowed.
pub fn Attempt.step(edit self, to: Spot) -> Bool {
  spec before = (old @beaches)[old @steps]
  claim result == before.can_step(to)
  claim if result { before.after(to) == @beaches[@steps] } else { identical(self, old self) }
  claim every n in 0..=old @steps { identical(@beaches[n], (old @beaches)[n]) }
  claim identical(@puzzle, old @puzzle) and @is_hinted == old @is_hinted

  // A new step leaves nothing to redo, and no Restart to take back.
  claim if result { @steps == old @steps + 1 and @beaches.size == @steps + 1 }
  claim if result { @restarted_from is none }

  next = @beach().after(to) else return false
  @beaches.truncate(@steps + 1)
  @beaches.push(next)
  @steps += 1
  @restarted_from = none
  true
}

// Goes back or forward to the beach after this many steps, or as near to it as there is.
pub fn Attempt.wind_to(edit self, steps: Int) {
  claim identical(@beaches, old @beaches) and identical(@puzzle, old @puzzle)
  claim if 0 <= steps < @beaches.size { @steps == steps }
  claim if steps < 0 { @steps == 0 }
  claim if steps >= @beaches.size { @steps == @beaches.size - 1 }
  claim @restarted_from is none and @is_hinted == old @is_hinted

  @steps = steps.clamp(0, @beaches.size - 1)
  @restarted_from = none
}

pub fn Attempt.note_hint(edit self) { @is_hinted = true }

pub fn Attempt.restart(edit self) {
  claim identical(self, Attempt { ..old self, steps: 0, restarted_from: @restarted_from })
  claim @restarted_from == if old @steps == 0 { old @restarted_from } else { some(old @steps) }

  if @steps > 0 { @restarted_from = @steps }
  @steps = 0
}

pub fn Attempt.can_undo(self) -> Bool { @steps > 0 or @restarted_from is not none }
pub fn Attempt.undo(edit self) { @wind_to(@restarted_from else (@steps - 1)) }
pub fn Attempt.redo(edit self) { @wind_to(@steps + 1) }

// A slip onto Restart loses nothing, even if it's a double one.
pub proof fn undo_takes_back_a_restart(before: Attempt, is_double: Bool) {
  claim if before.steps > 0 { identical(restarted_and_undone(before, is_double), before) }
}

spec fn restarted_and_undone(before: Attempt, is_double: Bool) -> Attempt {
  var attempt = before
  attempt.restart()
  if is_double { attempt.restart() }
  attempt.undo()
  attempt
}

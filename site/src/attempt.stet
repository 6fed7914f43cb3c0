// A player's try at a beach, which can be wound back and forth.
import ./beach { Beach }
import ./grid { Spot }
import ./history { History, Winding, wound }
import ./puzzle { Puzzle }

pub type Attempt {
  pub readonly puzzle: Puzzle,
  pub readonly history: History<Beach>,
  pub readonly is_hinted: Bool = false,
}
  claim identical(@history.versions[0], @puzzle.start)
  // No amount of undoing and redoing gains a step on the tide.
  claim every n, beach in @history.versions { beach.steps == n }
  // Each beach is what one allowed step makes of the one before it.
  claim every n in 1..@history.versions.size {
    @history.versions[n - 1].after(@history.versions[n].labyrinth.raker) == @history.versions[n]
  }
  // The player is always on the ground and under the tide that they were given.
  claim every beach in @history.versions {
    beach.labyrinth.ground == @puzzle.start.labyrinth.ground and beach.tide == @puzzle.start.tide
  }

pub fn Attempt.new(puzzle: Puzzle) -> Attempt {
  claim identical(result.puzzle, puzzle) and result.beaches().size == 1 and not result.is_hinted

  Attempt { puzzle, history: History(puzzle.start) }
}

pub fn Attempt.steps(self) -> Int { @history.at }

pub fn Attempt.beach(self) -> read Beach {
  claim identical(result, @beaches()[@steps()]) and result.steps == @steps()

  @history.now()
}

// The beach after each number of steps, from none to the furthest that Redo reaches.
pub fn Attempt.beaches(self) -> [Beach] { @history.versions }

// The beach before this step and after it. Both are the start, for step 0.
pub fn Attempt.ends_of(self, step: Int) -> (Beach, Beach) {
  (@beaches()[max(step - 1, 0)], @beaches()[step])
}

// Returns false if the step isn't allowed.
pub fn Attempt.step(edit self, to: Spot) -> Bool {
  spec before = old self
  claim result == before.beach().can_step(to)
  claim if result { before.beach().after(to) == @beach() } else { identical(self, before) }
  claim every n in 0..=before.steps() { identical(@beaches()[n], before.beaches()[n]) }
  claim identical(@puzzle, before.puzzle) and @is_hinted == before.is_hinted

  // A new step leaves nothing to redo, and no Restart to take back.
  claim if result {
    @steps() == before.steps() + 1 and @beaches().size == @steps() + 1
  }

  claim if result { @history.restarted_from is none }

  @history.push(@beach().after(to) else return false)
  true
}

pub fn Attempt.wind(edit self, winding: Winding) {
  claim identical(@history, wound(old @history, winding))
  claim identical(@puzzle, old @puzzle) and @is_hinted == old @is_hinted

  @history.wind(winding)
}

pub fn Attempt.wind_to(edit self, steps: Int) {
  claim identical(@beaches(), (old self).beaches())
  claim if 0 <= steps < @beaches().size { @steps() == steps }
  claim identical(@puzzle, old @puzzle) and @is_hinted == old @is_hinted

  @history.wind_to(steps)
}

pub fn Attempt.note_hint(edit self) { @is_hinted = true }

// A slip onto Restart loses nothing, even if it's a double one. This is History's rule, but a
// generic lemma there would be proved only for a sample type, and not for a real walk.
pub proof fn undo_takes_back_a_restart(before: Attempt, is_double: Bool) {
  claim if before.steps() > 0 { identical(restarted_and_undone(before, is_double), before) }
}

spec fn restarted_and_undone(before: Attempt, is_double: Bool) -> Attempt {
  var attempt = before
  attempt.wind(:restart)
  if is_double { attempt.wind(:restart) }
  attempt.wind(:undo)
  attempt
}

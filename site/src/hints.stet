// Finds a way home that keeps as much of the player's own walk as it can.
import ./attempt { Attempt }
import ./grid { Direction, Spot, direction_between, neighbor }
import ./solver

// Keep this many `steps` of the attempt, and go on by `walk`.
pub data Hint { steps: Int, walk: List<Spot> }

pub fn hint_for(attempt: Attempt) -> Hint {
  claim terminates
  claim 0 <= result.steps <= attempt.steps()
  claim attempt.beaches()[result.steps].is_won_by(result.walk)
  claim if attempt.beach().outcome() != :won { not result.walk.is_empty() }

  // It takes back a step only if no walk at all wins from there.
  claim every undone in result.steps + 1..=attempt.steps() { attempt.beaches()[undone].is_lost() }

  recorded = attempt.puzzle.walk
  for steps in reverse 1..=attempt.steps() {
    beach = attempt.beaches()[steps]
    if steps <= recorded.size and beach.is_won_by(recorded[steps..]) {
      return Hint { steps, walk: recorded[steps..] }
    }

    if solver.way_home(beach) is some(walk) { return Hint { steps, walk } }
  }

  Hint { steps: 0, walk: recorded }
}

// Winds the attempt back as far as its hint needs, and returns the way to step from there.
pub fn take_hint(edit attempt: Attempt) -> Direction {
  require attempt.beach().outcome() != :won
  spec expected = hint_for(old attempt)
  claim identical(attempt.beaches(), (old attempt).beaches()) and attempt.steps() == expected.steps
  claim neighbor(attempt.beach().labyrinth.raker, result) is some(to)
    and attempt.beach().after(to) is some(next)
    and next.is_won_by(expected.walk[1..])
  claim attempt.is_hinted and attempt.history.restarted_from is none

  hint = hint_for(attempt)
  attempt.wind_to(hint.steps)
  attempt.note_hint()
  direction_between(attempt.beach().labyrinth.raker, hint.walk[0])
}

// Finds a way home that keeps as much of the player's own walk as it can.
import ./attempt { Attempt }
import ./grid { Spot }
import ./solver

const effort = 6000

// Keep this many `steps` of the attempt, and go on by `walk`.
pub data Hint { steps: Int, walk: List<Spot> }

pub fn hint_for(attempt: Attempt) -> Hint {
  claim 0 <= result.steps <= attempt.steps
  claim attempt.beaches[result.steps].is_won_by(result.walk)

  recorded = attempt.puzzle.walk
  for steps in reverse 1..=attempt.steps {
    beach = attempt.beaches[steps]
    if steps <= recorded.size and beach.is_won_by(recorded[steps..]) {
      return Hint { steps, walk: recorded[steps..] }
    }

    if solver.solve(beach, effort) is :found(walk) { return Hint { steps, walk } }
  }

  Hint { steps: 0, walk: recorded }
}

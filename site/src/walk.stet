// What's saved of an attempt. It holds no groove, shell or tide, so the only way to get those back
// is to take its steps again.
import json { Json }
import ./attempt { Attempt }
import ./beach { Beach }
import ./grid { Spot }
import ./puzzle { Puzzle }

// `spots` has where each step went. Those beyond the first `steps` of them have been undone.
pub data Walk { spots: List<Spot>, steps: Int, is_hinted: Bool }
pub Walk is Json { is_saved = true }

pub fn Walk.of(attempt: Attempt) -> Walk {
  claim result.steps == attempt.steps() and result.is_hinted == attempt.is_hinted
  claim result.spots.size == attempt.beaches().size - 1
  claim every n, spot in result.spots { spot == attempt.beaches()[n + 1].labyrinth.raker }

  spots = attempt.beaches()[1..].map(beach => beach.labyrinth.raker)
  Walk { spots, steps: attempt.steps(), is_hinted: attempt.is_hinted }
}

// It's none if the walk breaks a rule, even in a step that was undone, or if it stands won.
pub fn Walk.resume(self, puzzle: Puzzle) -> Attempt? {
  claim if result is some(attempt) {
    identical(attempt.puzzle, puzzle) and Walk.of(attempt) == self
  }

  // No shell, groove or tide is anywhere but where these steps put it, even after Undo or Redo.
  claim if result is some(attempt) {
    every n in 0..=@spots.size { puzzle.start.after_all(@spots[..n]) == attempt.beaches()[n] }
  }

  // A fair walk is never dropped.
  claim (result is not none)
    == (puzzle.start.after_all(@spots) is not none
      and 0 <= @steps <= @spots.size
      and puzzle.start.after_all(@spots[..@steps]) is some(beach)
      and beach.outcome() != :won)

  // There's no prize to award, and no Restart to take back.
  claim if result is some(attempt) {
    attempt.beach().outcome() != :won and attempt.history.restarted_from is none
  }

  var attempt = Attempt(puzzle)
  for taken, spot in @spots {
    invariant attempt.steps() == taken and attempt.beaches().size == taken + 1
    invariant every n in 0..=taken { puzzle.start.after_all(@spots[..n]) == attempt.beaches()[n] }

    proof one_step_more(puzzle.start, @spots, taken)

    if not attempt.step(spot) { return none }
  }

  if not (0 <= @steps <= @spots.size) { return none }
  attempt.wind_to(@steps)
  if @is_hinted { attempt.note_hint() }
  if attempt.beach().outcome() == :won { none } else { attempt }
}

// `after_all` takes steps off the front of a walk, and `resume` adds them to its end.
proof fn one_step_more(start: Beach, spots: [Spot], taken: Int) {
  require 0 <= taken < spots.size
  claim if start.after_all(spots[..taken]) is some(beach) {
    identical(start.after_all(spots[..taken + 1]), beach.after(spots[taken]))
      and (beach.after(spots[taken]) is not none or start.after_all(spots) is none)
  }

  if taken > 0 and start.after(spots[0]) is some(next) {
    one_step_more(next, spots[1..], taken - 1)
  }
}

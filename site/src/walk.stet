// What's saved of an attempt. It holds no groove, shell or tide, so the only way to get those back
// is to take its steps again.
import json { Json }
import ./attempt { Attempt }
import ./grid { Spot }
import ./puzzle { Puzzle }

// `spots` has where each step went. Those beyond the first `steps` of them have been undone.
pub data Walk { spots: List<Spot>, steps: Int, is_hinted: Bool }
pub Walk is Json { is_saved = true }

pub fn Walk.of(attempt: Attempt) -> Walk {
  claim result.steps == attempt.steps and result.is_hinted == attempt.is_hinted
  claim result.spots.size == attempt.beaches.size - 1
  claim every n, spot in result.spots { spot == attempt.beaches[n + 1].labyrinth.raker }

  spots = attempt.beaches[1..].map(beach => beach.labyrinth.raker)
  Walk { spots, steps: attempt.steps, is_hinted: attempt.is_hinted }
}

// It's none if the walk breaks a rule, even in a step that was undone, or if it stands won.
pub fn Walk.resume(self, puzzle: Puzzle) -> Attempt? {
  claim if result is some(attempt) {
    identical(attempt.puzzle, puzzle) and Walk.of(attempt) == self
  }

  // So there's no prize to award, and no Restart to take back.
  claim if result is some(attempt) {
    attempt.beach().outcome() != :won and attempt.restarted_from is none
  }

  var attempt = Attempt(puzzle)
  for spot in @spots {
    if not attempt.step(spot) { return none }
  }

  if not (0 <= @steps <= @spots.size) { return none }
  attempt.wind_to(@steps)
  if @is_hinted { attempt.note_hint() }
  if attempt.beach().outcome() == :won { none } else { attempt }
}

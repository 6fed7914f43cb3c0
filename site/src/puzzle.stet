import ./beach { Beach }
import ./grid { Spot }

// A beach, with the recorded walk that it was made from. Only these are given to a player.
pub type Puzzle { pub readonly start: Beach, pub readonly walk: List<Spot> }
  claim @start.steps == 0 and @start.outcome() == :playing
  claim @start.is_won_by(@walk)

pub fn Puzzle.of(start: Beach, walk: [Spot]) -> Puzzle? {
  claim (result is not none) == (start.steps == 0 and not walk.is_empty() and start.is_won_by(walk))
  claim if result is some(puzzle) { identical(puzzle.start, start) and puzzle.walk == walk }

  is_fresh = start.steps == 0 and start.outcome() == :playing
  if is_fresh and start.is_won_by(walk) { Puzzle { start, walk } } else { none }
}

// Searches for a walk that wins, for hints and to turn down beaches that are too easy.
import ./beach { Beach }
import ./grid { Spot }
import ./pruning { is_out_of_time }

pub type Answer = found(walk: List<Spot>) | hopeless | gave_up

pub fn way_home(beach: Beach) -> List<Spot>? {
  claim terminates
  claim if result is some(walk) { beach.is_won_by(walk) } else { beach.is_lost() }

  var no_limit: Int? = none
  if search(beach, edit no_limit) is :found(walk) { walk } else { none }
}

// A quicker search, which may look at only `effort` positions.
pub fn solve(beach: Beach, effort: Int) -> Answer {
  claim terminates
  claim if result is :found(walk) { beach.is_won_by(walk) }
  claim if result == :hopeless { beach.is_lost() }

  var effort_left: Int? = effort
  search(beach, edit effort_left)
}

fn search(beach: Beach, edit effort: Int?) -> Answer {
  decreases beach.steps_left()
  claim if result is :found(walk) { beach.is_won_by(walk) }
  claim if result == :hopeless { beach.is_lost() }
  claim if (old effort) is none { effort is none and result != :gave_up }

  if beach.outcome() == :won { return :found([]) }
  if is_out_of_time(beach) { return :hopeless }
  choices = beach.labyrinth.ground.sand_around(beach.labyrinth.raker)
  for i, to in choices {
    invariant every tried in choices[..i] {
      if beach.after(tried) is some(next) { next.is_lost() }
    }

    if effort is some(left) {
      if left <= 0 { return :gave_up }
      effort = left - 1
    }

    next = beach.after(to) else continue
    match search(next, edit effort) {
      :found(rest) => return :found([to] + rest)
      :gave_up => return :gave_up
      :hopeless => continue
    }
  }

  :hopeless
}

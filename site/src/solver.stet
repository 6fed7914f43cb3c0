// Searches for a walk that wins, for hints and to turn down beaches that are too easy.
import ./beach { Beach }
import ./grid { Spot, distance }

pub type Answer = found(walk: List<Spot>) | hopeless | gave_up

// `effort` is how many positions it may look at, which keeps the page from freezing.
pub fn solve(beach: Beach, effort: Int) -> Answer {
  claim terminates
  claim if result is :found(walk) { beach.is_won_by(walk) }

  var effort_left = effort
  search(beach, edit effort_left)
}

fn search(beach: Beach, edit effort: Int) -> Answer {
  decreases beach.steps_left()
  claim if result is :found(walk) { beach.is_won_by(walk) }

  if beach.outcome() == :won { return :found([]) }
  if is_out_of_time(beach) { return :hopeless }
  for to in beach.labyrinth.ground.sand_around(beach.labyrinth.raker) {
    if effort <= 0 { return :gave_up }
    effort -= 1
    next = beach.after(to) else continue
    match search(next, edit effort) {
      :found(rest) => return :found([to] + rest)
      :gave_up => return :gave_up
      :hopeless => continue
    }
  }

  :hopeless
}

// A shell leaves its stream only at a spot that the raker visits, and from then on it stays on the
// raker's trail. So the raker has to visit every dish that isn't downstream of its shell.
fn is_out_of_time(beach: Beach) -> Bool {
  reach_left = (beach.tide.waves - beach.waves_so_far()) * beach.tide.reach
  var to_visit = List<Spot>()
  for shell in beach.shells {
    if distance(shell.spot, shell.dish.spot) > reach_left { return true }
    if not beach.labyrinth.stream(shell.spot).has(shell.dish.spot) {
      to_visit.push(shell.dish.spot)
    }
  }

  shortest_tour(beach.labyrinth.raker, to_visit) > beach.steps_left()
}

fn shortest_tour(from: Spot, stops: [Spot]) -> Int {
  decreases stops.size

  lengths = stops.map(
    first => distance(from, first) + shortest_tour(first, stops.filter(stop => stop != first))
  )
  lengths.min() else 0
}

// Spots a lost game early, so that the solver needn't try every walk.
import ./beach { Beach }
import ./grid { Spot, distance }
import ./labyrinth { Labyrinth }
import ./shells { Shell }

// A shell leaves its stream only at a spot that the raker visits, and from then on it stays on the
// raker's trail. So the raker has to visit every dish that isn't downstream of its shell.
pub fn is_out_of_time(beach: Beach) -> Bool {
  claim if result { beach.is_lost() }

  reach_left = (beach.tide.waves - beach.waves_so_far()) * beach.tide.reach
  var to_visit = List<Spot>()
  for i, shell in beach.shells {
    invariant every spot in to_visit { has_to_visit(beach, spot) }

    dish = shell.dish else continue
    if distance(shell.spot, dish.spot) > reach_left {
      prove every walk: List<Spot> { not beach.is_won_by(walk) } by {
        waves_limit_a_shell(beach, walk, i)
      }

      return true
    }

    stream = beach.labyrinth.stream(shell.spot)
    if not stream.has(dish.spot) {
      prove every walk: List<Spot> {
        if beach.is_won_by(walk) { walk.has(dish.spot) }
      } by {
        a_shell_needs_the_raker(beach, walk, i, stream)
      }

      to_visit.push(dish.spot)
    }
  }

  shortest_tour(beach.labyrinth.raker, to_visit) > beach.steps_left()
}

fn shortest_tour(from: Spot, stops: [Spot]) -> Int {
  decreases stops.size
  claim every walk: List<Spot> {
    if is_tour(from, stops, walk) { result <= walk.size }
  }

  lengths = stops.map(
    first => distance(from, first) + shortest_tour(first, stops.filter(stop => stop != first))
  )
  prove every walk: List<Spot> {
    every i, first in stops {
      if is_tour(from, stops, walk) and first_stop(stops, walk) == first { lengths[i] <= walk.size }
    }
  } by {
    a_tour_goes_on(from, stops, walk, first, stops.filter(stop => stop != first))
  }

  lengths.min() else 0
}

// The rest of this file is only for the proofs above.

spec fn has_to_visit(beach: Beach, spot: Spot) -> Bool {
  every walk: List<Spot> {
    if beach.is_won_by(walk) { walk.has(spot) }
  }
}

spec fn is_unbroken(from: Spot, walk: [Spot]) -> Bool {
  every i in 0..walk.size {
    distance(if i == 0 { from } else { walk[i - 1] }, walk[i]) == 1
  }
}

// The walk goes a step at a time, and misses none of the stops.
spec fn is_tour(from: Spot, stops: [Spot], walk: [Spot]) -> Bool {
  is_unbroken(from, walk) and every stop in stops { walk.has(stop) }
}

spec fn first_stop(stops: [Spot], walk: [Spot]) -> Spot? {
  walk[try walk.find_where(spot => stops.has(spot))]
}

// From the first stop that it comes to, a tour is a tour of the others.
proof fn a_tour_goes_on(from: Spot, stops: [Spot], walk: [Spot], first: Spot, others: [Spot]) {
  require not stops.is_empty()
  require every stop in others { stops.has(stop) and stop != first }

  spec at = walk.find_where(spot => stops.has(spot)) else 0
  claim if is_tour(from, stops, walk) and first_stop(stops, walk) == first {
    distance(from, first) <= at + 1 and is_tour(first, others, walk[at + 1..])
  }

  if is_tour(from, stops, walk) { steps_limit_distance(from, walk, at) }
}

proof fn steps_limit_distance(from: Spot, walk: [Spot], i: Int) {
  require is_unbroken(from, walk) and 0 <= i < walk.size
  claim distance(from, walk[i]) <= i + 1

  if i > 0 { steps_limit_distance(from, walk, i - 1) }
}

proof fn waves_limit_a_shell(beach: Beach, walk: [Spot], i: Int) {
  require 0 <= i < beach.shells.size

  spec shell = beach.shells[i]
  claim if beach.is_won_by(walk) and shell.dish is some(dish) {
    distance(shell.spot, dish.spot) <= (beach.tide.waves - beach.waves_so_far()) * beach.tide.reach
  }

  if walk.first() is some(to) and beach.after(to) is some(next) {
    waves_limit_a_shell(next, walk[1..], i)
    a_wave_limits_a_shell(shell, next.labyrinth, beach.tide.reach)
    prove next.waves_so_far()
      == beach.waves_so_far() + (if next.steps % beach.tide.stride == 0 { 1 } else { 0 })
  }
}

proof fn a_wave_limits_a_shell(shell: Shell, labyrinth: Labyrinth, reach: Size) {
  claim distance(shell.spot, shell.carried(labyrinth, reach).spot) <= reach

  route = shell.route(labyrinth, reach)
  if route.size > 1 { steps_limit_distance(shell.spot, route[1..], route.size - 2) }
}

// No groove leads out of these spots.
spec fn is_basin(labyrinth: Labyrinth, spots: [Spot]) -> Bool {
  every spot in spots {
    if labyrinth.outlets[spot] is some(next) { spots.has(next) }
  }
}

// A step adds at most its own spot to a basin.
proof fn a_shell_needs_the_raker(beach: Beach, walk: [Spot], i: Int, basin: [Spot]) {
  require 0 <= i < beach.shells.size
  require is_basin(beach.labyrinth, basin) and basin.has(beach.shells[i].spot)
  decreases walk.size

  claim if beach.is_won_by(walk) and beach.shells[i].dish is some(dish) {
    basin.has(dish.spot) or walk.has(dish.spot)
  }

  if walk.first() is some(to) and beach.after(to) is some(next) {
    a_shell_stays_in_its_basin(beach.shells[i], next.labyrinth, beach.tide.reach, basin + [to])
    a_shell_needs_the_raker(next, walk[1..], i, basin + [to])
  }
}

proof fn a_shell_stays_in_its_basin(
  shell: Shell,
  labyrinth: Labyrinth,
  reach: Size,
  basin: [Spot],
) {
  require is_basin(labyrinth, basin) and basin.has(shell.spot)
  claim basin.has(shell.carried(labyrinth, reach).spot)
}

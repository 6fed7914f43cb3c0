// The grooves in the sand, and how a step or a maker's rock reshapes them.
import ./grid { Ground, Spot, distance, spot_count }

// For each spot, the spot that its groove leads to. So no spot can have two grooves out.
pub type Outlets = List<Spot?> where it.size == spot_count

// Each spot has a height, though only in proofs. That's why there's no loop: nothing can run
// downhill and come back to where it began.
spec data Slope { heights: List<Int> }

spec fn Slope.above(self, spot: Spot, next: Spot) -> Slope {
  Slope { heights: @heights.with_item_at(spot, @heights[next] + 1) }
}

pub type Labyrinth {
  pub readonly ground: Ground,
  pub readonly raker: Spot,
  pub readonly outlets: Outlets,
  slope: ProofOnly<Slope>,
}
  claim @ground.is_sand(@raker)
  // Every spot of sand but the raker's has a groove out, and nothing else has one.
  claim every spot in 0..spot_count {
    (@outlets[spot] is not none) == (@ground.is_sand(spot) and spot != @raker)
  }
  // Every groove slopes down to the sand beside it, and nothing is lower than the raker.
  claim @slope.heights.size == spot_count
  claim every spot in 0..spot_count {
    if @outlets[spot] is some(next) {
      @ground.is_sand(next)
        and distance(spot, next) == 1
        and @slope.heights[next] < @slope.heights[spot]
    }
  }
  claim every spot in 0..spot_count { @slope.heights[@raker] <= @slope.heights[spot] }

// Returns none unless the grooves keep the rules above.
pub fn Labyrinth.of(ground: Ground, raker: Spot, outlets: Outlets) -> Labyrinth? {
  claim if result is some(made) {
    identical(made.ground, ground) and made.raker == raker and made.outlets == outlets
  }

  heights = List.filled_by(spot_count, spot => grooves_below(outlets, spot))
  if not ground.is_sand(raker) { return none }
  for spot in 0..spot_count {
    if (outlets[spot] is not none) != (ground.is_sand(spot) and spot != raker) { return none }
    if heights[spot] < heights[raker] { return none }
    if outlets[spot] is some(next) {
      if not ground.is_sand(next) or distance(spot, next) != 1 { return none }
      if heights[next] >= heights[spot] { return none }
    }
  }

  Labyrinth { ground, raker, outlets, slope: proof_only(Slope { heights }) }
}

// In a loop, this gives up at `spot_count`.
fn grooves_below(outlets: Outlets, start: Spot) -> Int {
  var spot = start
  for count in 0..spot_count { spot = outlets[spot] else return count }
  spot_count
}

pub fn Labyrinth.can_step(self, to: Spot) -> Bool {
  @ground.is_sand(to) and distance(@raker, to) == 1
}

// Cuts a groove from the raker's spot to the new one, and smooths away the one that left it.
pub fn Labyrinth.step(edit self, to: Spot) {
  require @can_step(to)
  claim @raker == to and identical(@ground, old @ground)
  claim @outlets[old @raker] == to and @outlets[to] is none
  claim every spot in 0..spot_count {
    spot == to or spot == old @raker or @outlets[spot] == (old @outlets)[spot]
  }

  spec lowest = @slope.heights[@raker] - 1
  @slope = proof_only(Slope { heights: @slope.heights.with_item_at(to, lowest) })
  @outlets[@raker] = to
  @outlets[to] = none
  @raker = to
}

// The grooves that drained through the rock's spot are turned to go round it. It's none if the rock
// would cut some sand off from the raker.
pub fn Labyrinth.with_rock(self, rock: Spot) -> Labyrinth? {
  require @ground.is_sand(rock) and rock != @raker

  ground = Ground { ..@ground, rocks: copy @ground.rocks + [rock] }
  var outlets = copy @outlets, slope = @slope
  outlets[rock] = none

  // The spots that don't drain yet, with those that were nearest to the rock first.
  var stranded = ground.sand().filter(spot => @stream(spot).has(rock))
  stranded.sort_by(spot => @stream(spot).size)
  while not stranded.is_empty() {
    (spot, next) = try @way_out(ground, stranded)
    outlets[spot] = next
    slope = proof_only(slope.above(spot, next))
    stranded.retain(other => other != spot)
  }

  Labyrinth { ground, raker: @raker, outlets, slope }
}

// A groove from a stranded spot to sand that drains. One that's there already is best.
fn Labyrinth.way_out(self, ground: Ground, stranded: [Spot]) -> (Spot, Spot)? {
  for spot in stranded {
    if @outlets[spot] is some(next) and ground.is_sand(next) and not stranded.has(next) {
      return (spot, next)
    }
  }

  for spot in stranded {
    for next in ground.sand_around(spot) {
      if not stranded.has(next) { return (spot, next) }
    }
  }

  none
}

// The rock's spot gets a groove to the first sand beside it. It's none if there isn't any.
pub fn Labyrinth.without_rock(self, rock: Spot) -> Labyrinth? {
  require @ground.is_rock(rock)

  next = try @ground.sand_around(rock).first()
  var outlets = copy @outlets
  outlets[rock] = next
  Labyrinth {
    ground: Ground { ..@ground, rocks: @ground.rocks.filter(other => other != rock) },
    raker: @raker,
    outlets,
    slope: proof_only(@slope.above(rock, next)),
  }
}

// The spots that water passes on its way from `source` to the raker, including both.
pub fn Labyrinth.stream(self, source: Spot) -> List<Spot> {
  claim result.first() == source
  claim every i in 1..result.size { @outlets[result[i - 1]] == result[i] }
  claim if @ground.is_sand(source) { result.last() == @raker }
  claim terminates

  var spots: List<Spot> = [source], spot = source
  while @outlets[spot] is some(next) {
    invariant spots.last() == spot
    decreases @height(spot) - @height(@raker)

    spots.push(next)
    spot = next
  }

  spots
}

spec fn Labyrinth.height(self, spot: Spot) -> Int { @slope.heights[spot] }

// Where water from `spot` is after this many grooves. It stops where there's no groove out.
pub spec fn Labyrinth.downstream(self, spot: Spot, grooves: Int) -> Spot {
  if grooves <= 0 { return spot }
  next = @outlets[spot] else return spot
  @downstream(next, grooves - 1)
}

pub proof fn grooves_never_loop(labyrinth: Labyrinth, spot: Spot, grooves: Int) {
  require grooves > 0 and labyrinth.outlets[spot] is not none
  claim labyrinth.downstream(spot, grooves) != spot

  water_runs_downhill(labyrinth, spot, grooves)
}

proof fn water_runs_downhill(labyrinth: Labyrinth, spot: Spot, grooves: Int) {
  claim if grooves > 0 and labyrinth.outlets[spot] is not none {
    labyrinth.height(labyrinth.downstream(spot, grooves)) < labyrinth.height(spot)
  }

  if grooves > 0 and labyrinth.outlets[spot] is some(next) {
    water_runs_downhill(labyrinth, next, grooves - 1)
  }
}

// Given enough grooves, water from any spot gets to the raker.
pub proof fn all_sand_drains_to_the_raker(labyrinth: Labyrinth, spot: Spot, grooves: Int) {
  require labyrinth.ground.is_sand(spot)
  require grooves >= labyrinth.height(spot) - labyrinth.height(labyrinth.raker)
  claim labyrinth.downstream(spot, grooves) == labyrinth.raker

  if grooves > 0 and labyrinth.outlets[spot] is some(next) {
    all_sand_drains_to_the_raker(labyrinth, next, grooves - 1)
  }
}

// The grooves in the sand, and how a step or a maker's rock reshapes them.
import ./grid { Ground, Spot, distance, spot_count }

// For each spot, the spot that its groove leads to. So no spot can have two grooves out.
pub type Outlets = List<Spot?> where it.size == spot_count

// Each spot has a height, though only in proofs. That's why there's no loop: nothing can run
// downhill and come back to where it began.
spec data Slope { heights: List<Int> }

spec fn Slope.above(self, spot: Spot, next: Spot) -> Slope {
  Slope { heights: @heights.with_item_at(spot, @heights[next] + 1) }
}

pub type Labyrinth {
  pub readonly ground: Ground,
  pub readonly raker: Spot,
  pub readonly outlets: Outlets,
  slope: ProofOnly<Slope>,
}
  claim @ground.is_sand(@raker)
  // Every spot of sand but the raker's has a groove out, and nothing else has one.
  claim every spot in 0..spot_count {
    (@outlets[spot] is not none) == (@ground.is_sand(spot) and spot != @raker)
  }
  // Every groove slopes down to the sand beside it, and nothing is lower than the raker.
  claim @slope.heights.size == spot_count
  claim every spot in 0..spot_count {
    if @outlets[spot] is some(next) {
      @ground.is_sand(next)
        and distance(spot, next) == 1
        and @slope.heights[next] < @slope.heights[spot]
    }
  }
  claim every spot in 0..spot_count { @slope.heights[@raker] <= @slope.heights[spot] }

// Returns none unless the grooves keep the rules above.
pub fn Labyrinth.of(ground: Ground, raker: Spot, outlets: Outlets) -> Labyrinth? {
  claim if result is some(made) {
    identical(made.ground, ground) and made.raker == raker and made.outlets == outlets
  }

  heights = List.filled_by(spot_count, spot => grooves_below(outlets, spot))
  if not ground.is_sand(raker) { return none }
  for spot in 0..spot_count {
    if (outlets[spot] is not none) != (ground.is_sand(spot) and spot != raker) { return none }
    if heights[spot] < heights[raker] { return none }
    if outlets[spot] is some(next) {
      if not ground.is_sand(next) or distance(spot, next) != 1 { return none }
      if heights[next] >= heights[spot] { return none }
    }
  }

  Labyrinth { ground, raker, outlets, slope: proof_only(Slope { heights }) }
}

// In a loop, this gives up at `spot_count`.
fn grooves_below(outlets: Outlets, start: Spot) -> Int {
  var spot = start
  for count in 0..spot_count { spot = outlets[spot] else return count }
  spot_count
}

pub fn Labyrinth.can_step(self, to: Spot) -> Bool {
  @ground.is_sand(to) and distance(@raker, to) == 1
}

// Cuts a groove from the raker's spot to the new one, and smooths away the one that left it.
pub fn Labyrinth.step(edit self, to: Spot) {
  require @can_step(to)
  claim @raker == to and identical(@ground, old @ground)
  claim @outlets[old @raker] == to and @outlets[to] is none
  claim every spot in 0..spot_count {
    spot == to or spot == old @raker or @outlets[spot] == (old @outlets)[spot]
  }

  spec lowest = @slope.heights[@raker] - 1
  @slope = proof_only(Slope { heights: @slope.heights.with_item_at(to, lowest) })
  @outlets[@raker] = to
  @outlets[to] = none
  @raker = to
}

// The grooves that drained through the rock's spot are turned to go round it. It's none if the rock
// would cut some sand off from the raker.
pub fn Labyrinth.with_rock(self, rock: Spot) -> Labyrinth? {
  require @ground.is_sand(rock) and rock != @raker
  claim terminates
  claim (result is not none) == @has_room_for(rock)
  claim if result is some(after) {
    after.raker == @raker and after.ground.differs_only_at(@ground, rock)
  }

  claim if result is some(after) {
    every spot in 0..spot_count {
      @drains_through(spot, rock) or after.outlets[spot] == @outlets[spot]
    }
  }

  ground = Ground { ..@ground, rocks: copy @ground.rocks + [rock] }
  var outlets = copy @outlets, slope = @slope
  outlets[rock] = none

  // The spots that don't drain yet, with those that were nearest to the rock first.
  var stranded = ground.sand().filter(spot => @stream(spot).has(rock))
  stranded.sort_by(spot => @stream(spot).size)
  prove every spot in 0..spot_count {
    stranded.has(spot) == (ground.is_sand(spot) and @drains_through(spot, rock))
  }

  while not stranded.is_empty() {
    decreases stranded.size
    invariant slope.heights.size == spot_count
    invariant every spot in stranded {
      ground.is_sand(spot) and spot != @raker and @drains_through(spot, rock)
    }

    // The sand that isn't stranded keeps a labyrinth's rules by itself.
    invariant every spot in 0..spot_count {
      if outlets[spot] is some(next) and not stranded.has(spot) {
        ground.is_sand(next)
          and not stranded.has(next)
          and distance(spot, next) == 1
          and slope.heights[next] < slope.heights[spot]
      }
    }

    (spot, next) = @way_out(ground, stranded) else {
      prove every other: Labyrinth {
        not (other.raker == @raker and other.ground.differs_only_at(@ground, rock))
      } by {
        an_island_never_drains(other, stranded, stranded[0])
      }

      return none
    }

    outlets[spot] = next
    slope = proof_only(slope.above(spot, next))
    stranded.retain(other => other != spot)
  }

  after = Labyrinth { ground, raker: @raker, outlets, slope }
  proof shows_room(self, rock, after)
  after
}

// Whether any grooves at all could keep the rules, with a rock on this spot too.
pub spec fn Labyrinth.has_room_for(self, rock: Spot) -> Bool {
  any other: Labyrinth {
    other.raker == @raker and other.ground.differs_only_at(@ground, rock)
  }
}

// A groove from a stranded spot to sand that drains. One that's there already is best.
fn Labyrinth.way_out(self, ground: Ground, stranded: [Spot]) -> (Spot, Spot)? {
  claim if result is some((spot, next)) {
    stranded.has(spot)
      and ground.is_sand(next)
      and not stranded.has(next)
      and distance(spot, next) == 1
  } else {
    is_island(ground, stranded)
  }

  for spot in stranded {
    if @outlets[spot] is some(next) and ground.is_sand(next) and not stranded.has(next) {
      return (spot, next)
    }
  }

  for spot in stranded {
    for next in ground.sand_around(spot) {
      if not stranded.has(next) { return (spot, next) }
    }
  }

  none
}

// The rock's spot gets a groove to the first sand beside it. It's none if there isn't any.
pub fn Labyrinth.without_rock(self, rock: Spot) -> Labyrinth? {
  require @ground.is_rock(rock)
  claim (result is none) == (@ground.first_sand_beside(rock) is none)
  claim if result is some(after) {
    after.raker == @raker
      and after.ground.differs_only_at(@ground, rock)
      and after.outlets == @outlets.with_item_at(rock, @ground.first_sand_beside(rock))
  }

  next = try @ground.sand_around(rock).first()
  var outlets = copy @outlets
  outlets[rock] = next
  Labyrinth {
    ground: Ground { ..@ground, rocks: @ground.rocks.filter(other => other != rock) },
    raker: @raker,
    outlets,
    slope: proof_only(@slope.above(rock, next)),
  }
}

// The spots that water passes on its way from `source` to the raker, including both.
pub fn Labyrinth.stream(self, source: Spot) -> List<Spot> {
  claim result.first() == source
  claim every i in 1..result.size { @outlets[result[i - 1]] == result[i] }
  claim if @ground.is_sand(source) { result.last() == @raker }
  claim every other in 0..spot_count { result.has(other) == @drains_through(source, other) }
  claim terminates

  var spots: List<Spot> = [source], spot = source
  while @outlets[spot] is some(next) {
    invariant spots.last() == spot
    invariant every other in 0..spot_count {
      @drains_through(source, other) == (spots.has(other) or @drains_through(spot, other))
    }

    decreases @height(spot) - @height(@raker)

    spots.push(next)
    spot = next
  }

  spots
}

pub spec fn Labyrinth.drains_through(self, spot: Spot, other: Spot) -> Bool {
  decreases @height(spot) - @height(@raker)

  spot == other or (@outlets[spot] is some(next) and @drains_through(next, other))
}

spec fn Labyrinth.height(self, spot: Spot) -> Int { @slope.heights[spot] }

// Where water from `spot` is after this many grooves. It stops where there's no groove out.
pub spec fn Labyrinth.downstream(self, spot: Spot, grooves: Int) -> Spot {
  if grooves <= 0 { return spot }
  next = @outlets[spot] else return spot
  @downstream(next, grooves - 1)
}

pub proof fn grooves_never_loop(labyrinth: Labyrinth, spot: Spot, grooves: Int) {
  require grooves > 0 and labyrinth.outlets[spot] is not none
  claim labyrinth.downstream(spot, grooves) != spot

  water_runs_downhill(labyrinth, spot, grooves)
}

proof fn water_runs_downhill(labyrinth: Labyrinth, spot: Spot, grooves: Int) {
  claim if grooves > 0 and labyrinth.outlets[spot] is not none {
    labyrinth.height(labyrinth.downstream(spot, grooves)) < labyrinth.height(spot)
  }

  if grooves > 0 and labyrinth.outlets[spot] is some(next) {
    water_runs_downhill(labyrinth, next, grooves - 1)
  }
}

// Given enough grooves, water from any spot gets to the raker.
pub proof fn all_sand_drains_to_the_raker(labyrinth: Labyrinth, spot: Spot, grooves: Int) {
  require labyrinth.ground.is_sand(spot)
  require grooves >= labyrinth.height(spot) - labyrinth.height(labyrinth.raker)
  claim labyrinth.downstream(spot, grooves) == labyrinth.raker

  if grooves > 0 and labyrinth.outlets[spot] is some(next) {
    all_sand_drains_to_the_raker(labyrinth, next, grooves - 1)
  }
}

// No other sand is beside these spots.
spec fn is_island(ground: Ground, spots: [Spot]) -> Bool {
  every spot in spots {
    every next in 0..spot_count {
      if ground.is_sand(next) and distance(spot, next) == 1 { spots.has(next) }
    }
  }
}

proof fn an_island_never_drains(labyrinth: Labyrinth, island: [Spot], spot: Spot) {
  decreases labyrinth.height(spot) - labyrinth.height(labyrinth.raker)
  claim if is_island(labyrinth.ground, island)
      and island.has(spot)
      and labyrinth.ground.is_sand(spot) {
    island.has(labyrinth.raker)
  }

  if labyrinth.outlets[spot] is some(next) { an_island_never_drains(labyrinth, island, next) }
}

proof fn shows_room(before: Labyrinth, rock: Spot, after: Labyrinth) {
  require after.raker == before.raker and after.ground.differs_only_at(before.ground, rock)
  claim before.has_room_for(rock)
}

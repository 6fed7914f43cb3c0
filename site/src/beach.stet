// A game in progress: the raker steps, the waves come, and in the end the tide is high.
import ./grid { Spot, distance, spot_count }
import ./labyrinth { Labyrinth }
import ./shells { Dish, Shape, Shell }

pub type Few = Int where 1 <= it <= 9

// A wave comes after every `stride` steps, and carries each shell along `reach` grooves.
pub data Tide { stride: Few, waves: Few, reach: Few }

pub fn Tide.steps(self) -> Int { @stride * @waves }

pub type Outcome = playing | won | flooded

pub type Beach {
  pub readonly labyrinth: Labyrinth,
  pub readonly shells: List<Shell>,
  pub readonly tide: Tide,
  pub readonly steps: Int,
}
  claim 0 <= @steps <= @tide.stride * @tide.waves
  // No shell or dish is ever on a rock, or off the beach.
  claim every shell in @shells { shell.is_on_sand(@labyrinth.ground) }

pub fn Beach.new(labyrinth: Labyrinth, shells: [Shell], tide: Tide) -> Beach {
  proved require every shell in shells { shell.is_on_sand(labyrinth.ground) }

  Beach { labyrinth, shells, tide, steps: 0 }
}

pub fn Beach.steps_left(self) -> Int { @tide.steps() - @steps }
pub fn Beach.steps_to_wave(self) -> Int { @tide.stride - @steps % @tide.stride }
pub fn Beach.waves_so_far(self) -> Int { @steps / @tide.stride }

// The last wave still carries the shells, so it can win the game.
pub fn Beach.outcome(self) -> Outcome {
  claim (result == :won) == every shell in @shells { shell.dish?.spot == shell.spot }
  claim (result == :flooded) == (result != :won and @steps == @tide.stride * @tide.waves)

  if @shells.all(shell => shell.is_home()) { return :won }
  if @steps_left() == 0 { :flooded } else { :playing }
}

pub fn Beach.can_step(self, to: Spot) -> Bool { @outcome() == :playing and @labyrinth.can_step(to) }

// The beach after one step, and after the wave if that step brings one. It's none if the step
// isn't allowed.
pub fn Beach.after(self, to: Spot) -> Beach? {
  claim (result is not none)
    == (@outcome() == :playing
      and @labyrinth.ground.is_sand(to)
      and distance(@labyrinth.raker, to) == 1)
  claim if result is some(next) {
    next.steps == @steps + 1 and next.tide == @tide and next.shells.size == @shells.size
  }

  claim if result is some(next) { identical(next.labyrinth.ground, @labyrinth.ground) }

  claim if result is some(next) {
    next.labyrinth.raker == to and every spot in 0..spot_count {
      next.labyrinth.outlets[spot]
        == if spot == to {
          none
        } else if spot == @labyrinth.raker {
          some(to)
        } else {
          @labyrinth.outlets[spot]
        }
    }
  }

  // Shells move only with a wave, and by the grooves as this step has left them.
  claim if result is some(next) {
    every i in 0..@shells.size {
      next.shells[i]
        == if next.steps % @tide.stride == 0 {
          @shells[i].carried(next.labyrinth, @tide.reach)
        } else {
          @shells[i]
        }
    }
  }

  // Nothing that the player does can lose a shell that's already home.
  claim if result is some(next) {
    every i in 0..@shells.size { not @shells[i].is_home() or next.shells[i].is_home() }
  }

  if not @can_step(to) { return none }
  var labyrinth = @labyrinth
  labyrinth.step(to)
  steps = @steps + 1
  if steps % @tide.stride != 0 { return Beach { ..self, labyrinth, steps } }
  shells = @shells.map(shell => shell.carried(labyrinth, @tide.reach))
  Beach { labyrinth, shells, tide: @tide, steps }
}

// Sets a dish under one of the shells, on a beach that's being made.
pub fn Beach.with_dish(self, index: Int, shape: Shape) -> Beach {
  require 0 <= index < @shells.size

  var beach = self
  beach.shells[index].dish = Dish { spot: @shells[index].spot, shape }
  beach
}

// The beach at the end of a walk. It's none if any of the steps isn't allowed.
pub spec fn Beach.after_all(self, walk: [Spot]) -> Beach? {
  if walk.is_empty() { return self }
  (try @after(walk[0])).after_all(walk[1..])
}

// Whether every step of the walk is allowed, and its last one leaves every shell in its dish.
pub fn Beach.is_won_by(self, walk: [Spot]) -> Bool {
  claim result
    == (@after_all(walk) is some(end)
      and every shell in end.shells { shell.dish?.spot == shell.spot })

  // A player is never promised a walk that jumps, leaves the sand or outlasts the tide.
  claim if result { @steps + walk.size <= @tide.stride * @tide.waves }
  claim if result {
    every i in 0..walk.size {
      @labyrinth.ground.is_sand(walk[i])
        and distance(if i == 0 { @labyrinth.raker } else { walk[i - 1] }, walk[i]) == 1
    }
  }

  // Only a wave can win the game.
  claim if result and not walk.is_empty() { (@steps + walk.size) % @tide.stride == 0 }

  to = walk.first() else return @outcome() == :won
  next = @after(to) else return false
  next.is_won_by(walk[1..])
}

pub spec fn Beach.is_lost(self) -> Bool {
  every walk: List<Spot> { not @is_won_by(walk) }
}

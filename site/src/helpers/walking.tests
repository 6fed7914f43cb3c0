// Helpers that take steps by name, as in "up left left", with no page.
import ../attempt { Attempt }
import ../draft { Draft }
import ../grid { Direction, Spot, neighbor }
import ../recording { Recording }
import ../refusal { Refusal }

// The spots that these steps lead through.
pub fn walk_from(start: Spot, directions: Str) -> List<Spot> {
  var spots: List<Spot> = [start]
  for name in directions.words() {
    direction = Direction.from_name(name) else panic("not a direction")
    spots.push(neighbor(spots[spots.size - 1], direction) else panic("off the grid"))
  }

  spots[1..]
}

pub fn walk_on<T: Walker>(edit walker: T, directions: Str) {
  for to in walk_from(walker.raker(), directions) { walker.walk_to(to) }
}

pub trait Walker {
  raker(self) -> Spot
  walk_to(edit self, to: Spot) fails Refusal
}

pub Attempt is Walker {
  fn raker(self) -> Spot { @beach().labyrinth.raker }
  fn walk_to(edit self, to: Spot) { expect @step(to) }
}

pub Draft is Walker {
  fn raker(self) -> Spot { @beach().labyrinth.raker }
  fn walk_to(edit self, to: Spot) { @step(to) }
}

pub Recording is Walker {
  fn raker(self) -> Spot { @beach.labyrinth.raker }
  fn walk_to(edit self, to: Spot) { @make(:step(to)) }
}

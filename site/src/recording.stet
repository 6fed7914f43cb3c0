// The walk that a player records on their layout, the dishes that they set, and the beach that
// comes of it.
import json { Json }
import ./beach { Beach }
import ./grid { Spot }
import ./homemade { Homemade, is_blank, length_of, longest_name }
import ./layout { Layout, Plan }
import ./parcel { Parcel }
import ./refusal { Refusal, obstacle_at }
import ./shells { Dish, Kind, Shape, Shell }

pub const default_name = "A homemade beach"

pub type Move = step(Spot) | dish(Kind, Shape)
pub Move is Json

// `beach` is what the moves have made of the layout.
pub type Recording {
  pub readonly layout: Layout,
  pub readonly moves: List<Move>,
  pub readonly beach: Beach,
}
  claim @layout.flaw() is none
  claim @beach.labyrinth.ground == @layout.labyrinth.ground and @beach.tide == @layout.beach().tide
  claim @beach.shells.size == @layout.pieces.size
  claim every i, shell in @beach.shells { shell.kind == @layout.pieces[i].kind }
  // A shell that has a dish is in it. That's never where it started, nor on another dish.
  claim every i, shell in @beach.shells {
    if shell.dish is not none { shell.is_home() and shell.spot != @layout.pieces[i].spot }
  }
  claim every i, shell in @beach.shells {
    every j, other in @beach.shells {
      i == j or shell.dish is none or shell.dish?.spot != other.dish?.spot
    }
  }

pub fn Recording.new(layout: Layout) -> Recording {
  claim fails == (layout.flaw() is not none)

  if layout.flaw() is some(flaw) { fail flaw }
  Recording { layout, moves: [], beach: layout.beach() }
}

// A dish is set under its shell, so that's home from then on.
pub fn Recording.is_complete(self) -> Bool { @beach.outcome() == :won }

pub fn Recording.can_set_dishes(self) -> Bool {
  @beach.steps > 0 and @beach.steps % @beach.tide.stride == 0
}

pub fn Recording.make(edit self, move: Move) {
  spec before = old @beach
  claim identical(@layout, old @layout)
  claim if fails { identical(self, old self) } else { @moves == old @moves + [move] }

  // A step is just what it would be in a game.
  claim if move is :step(to) {
    succeeds == before.can_step(to) and if succeeds { before.after(to) == @beach }
  }

  claim every i, shell in before.shells {
    if move is :dish(kind, shape) and kind == shell.kind {
      succeeds
          == (before.steps > 0
            and before.steps % @layout.stride == 0
            and shell.dish is none
            and shell.spot != @layout.pieces[i].spot
            and every other in before.shells { other.dish?.spot != shell.spot })
        and if succeeds {
          @beach.shells == before.shells.with_item_at(i, Shell {
            ..shell,
            dish: Dish { spot: shell.spot, shape },
          })
        }
    }
  }

  @beach = match move {
    :step(to) => @after_step(to)
    :dish(kind, shape) => @after_dish(kind, shape)
  }

  @moves.push(move)
}

fn Recording.after_step(self, to: Spot) -> Beach {
  if @is_complete() { fail Refusal.all_home }
  if @beach.steps_left() == 0 { fail Refusal.out_of_steps }
  @beach.after(to) else fail obstacle_at(@beach.labyrinth.ground, to)
}

fn Recording.after_dish(self, kind: Kind, shape: Shape) -> Beach {
  index = @beach.shells.find_where(shell => shell.kind == kind) else fail Refusal.not_laid(kind)
  shell = @beach.shells[index]
  if shell.dish is not none { fail Refusal.has_dish(kind) }
  if not @can_set_dishes() { fail Refusal.no_wave }
  if @beach.shells.first_where(other => other.dish?.spot == shell.spot) is some(owner) {
    fail Refusal.on_dish(kind, owner.kind)
  }

  if @layout.pieces[index].spot == shell.spot { fail Refusal.at_start(kind) }
  @beach.with_dish(index, shape)
}

// `typed` is the name as it was typed.
pub fn Recording.finish(self, typed: Str) -> Homemade {
  claim succeeds == (@is_complete() and (is_blank(typed) or length_of(typed) <= 30))

  // The beach is the one that was laid out, with the dishes that were set.
  claim if succeeds {
    result.parcel.name == if is_blank(typed) { "A homemade beach" } else { typed }
      and Plan.of(result.puzzle().start) == @layout.plan()
      and result.puzzle().walk.is_prefix_of(@walk())
      and every i, shell in result.puzzle().start.shells { shell.dish == @beach.shells[i].dish }
  }

  claim if succeeds {
    every spot: Spot {
      result.puzzle().start.labyrinth.ground.is_sand(spot) == @layout.labyrinth.ground.is_sand(spot)
    }
  }

  if not @is_complete() { fail Refusal.lacks_dishes }
  name = if is_blank(typed) { default_name } else { typed }
  if length_of(name) > longest_name { fail Refusal.long_name(length_of(name)) }

  shells = List.filled_by(@beach.shells.size, i => Shell {
    ..@beach.shells[i],
    spot: @layout.pieces[i].spot,
  })

  start = Beach(@layout.labyrinth, shells, @beach.tide)
  walk = @walk()
  dishes = @beach.shells.map(shell => shell.dish else panic("it's complete"))
  parcel = Parcel { name, plan: @layout.plan(), dishes, walk: walk[..steps_allowed(start, walk)] }
  Homemade.of(parcel) else panic("a recording always makes a beach")
}

fn Recording.walk(self) -> List<Spot> {
  @moves.filter_map(move => if move is :step(to) { some(to) } else { none })
}

// A dish may catch its shell sooner than in the recording, and then the game ends early.
fn steps_allowed(beach: Beach, walk: [Spot]) -> Int {
  to = walk.first() else return 0
  1 + steps_allowed(beach.after(to) else return 0, walk[1..])
}

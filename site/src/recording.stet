// The walk that a player records on their layout, the dishes that they set, and the beach that
// comes of it.
import json { Json }
import ./beach { Beach }
import ./grid { Spot }
import ./homemade { Homemade, is_blank, length_of, longest_name }
import ./layout { Layout, Plan }
import ./parcel { Parcel }
import ./refusal { Refusal, obstacle_at }
import ./shells { Kind, Shape, Shell }

pub const default_name = "A homemade beach"

pub type Move = step(Spot) | dish(Kind, Shape)
pub Move is Json

// `beach` is what the moves have made of the layout.
pub type Recording {
  pub readonly layout: Layout,
  pub readonly moves: List<Move>,
  pub readonly beach: Beach,
}

pub fn Recording.new(layout: Layout) -> Recording {
  if layout.flaw() is some(flaw) { fail flaw }
  Recording { layout, moves: [], beach: layout.beach() }
}

// A dish is set under its shell, so that's home from then on.
pub fn Recording.is_complete(self) -> Bool { @beach.outcome() == :won }

pub fn Recording.can_set_dishes(self) -> Bool {
  @beach.steps > 0 and @beach.steps % @beach.tide.stride == 0
}

pub fn Recording.make(edit self, move: Move) {
  @beach = match move {
    :step(to) => @after_step(to)
    :dish(kind, shape) => @after_dish(kind, shape)
  }

  @moves.push(move)
}

fn Recording.after_step(self, to: Spot) -> Beach {
  if @is_complete() { fail Refusal.all_home }
  if @beach.steps_left() == 0 { fail Refusal.out_of_steps }
  @beach.after(to) else fail obstacle_at(@beach.labyrinth.ground, to)
}

fn Recording.after_dish(self, kind: Kind, shape: Shape) -> Beach {
  index = @beach.shells.find_where(shell => shell.kind == kind) else fail Refusal.not_laid(kind)
  shell = @beach.shells[index]
  if shell.dish is not none { fail Refusal.has_dish(kind) }
  if not @can_set_dishes() { fail Refusal.no_wave }
  if @beach.shells.first_where(other => other.dish?.spot == shell.spot) is some(owner) {
    fail Refusal.on_dish(kind, owner.kind)
  }

  if @layout.pieces[index].spot == shell.spot { fail Refusal.at_start(kind) }
  @beach.with_dish(index, shape)
}

// `typed` is the name as it was typed.
pub fn Recording.finish(self, typed: Str) -> Homemade {
  if not @is_complete() { fail Refusal.lacks_dishes }
  name = if is_blank(typed) { default_name } else { typed }
  if length_of(name) > longest_name { fail Refusal.long_name(length_of(name)) }

  shells = List.filled_by(@beach.shells.size, i => Shell {
    ..@beach.shells[i],
    spot: @layout.pieces[i].spot,
  })

  start = Beach(@layout.labyrinth, shells, @beach.tide)
  steps = @moves.filter_map(move => if move is :step(to) { some(to) } else { none })
  dishes = shells.filter_map(shell => shell.dish)
  parcel = Parcel { name, plan: Plan.of(start), dishes, walk: steps[..steps_allowed(start, steps)] }
  Homemade.of(parcel) else panic("a recording always makes a beach")
}

// A dish may catch its shell sooner than in the recording, and then the game ends early.
fn steps_allowed(beach: Beach, walk: [Spot]) -> Int {
  to = walk.first() else return 0
  1 + steps_allowed(beach.after(to) else return 0, walk[1..])
}

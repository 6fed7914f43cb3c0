// The start of a beach that a player is making: its grooves, rocks, shells and waves.
import json { Json }
import ./beach { Beach, Few, Tide }
import ./grid { Extent, Ground, Spot }
import ./labyrinth { Labyrinth, Outlets }
import ./refusal { Refusal, obstacle_at }
import ./shells { Kind, Shell }

const most_columns = 7
const most_rows = 6
pub const most_steps = 12

pub type Stride = Int where 2 <= it <= 5
pub type Reach = Int where 1 <= it <= 6

pub data Piece { kind: Kind, spot: Spot }

// A layout as it's saved or sent, which nothing vouches for. Every spot but the raker's that has no
// groove is a rock.
pub data Plan {
  columns: Extent,
  rows: Extent,
  raker: Spot,
  outlets: Outlets,
  pieces: List<Piece>,
  stride: Few,
  reach: Few,
}

pub Plan is Json

// Leaves out the beach's dishes.
pub fn Plan.of(beach: Beach) -> Plan {
  Plan {
    columns: beach.labyrinth.ground.columns,
    rows: beach.labyrinth.ground.rows,
    raker: beach.labyrinth.raker,
    outlets: beach.labyrinth.outlets,
    pieces: beach.shells.map(shell => Piece { kind: shell.kind, spot: shell.spot }),
    stride: beach.tide.stride,
    reach: beach.tide.reach,
  }
}

fn Plan.ground(self) -> Ground {
  bare = Ground { columns: @columns, rows: @rows }
  Ground { ..bare, rocks: bare.sand().filter(spot => spot != @raker and @outlets[spot] is none) }
}

pub type Layout {
  pub readonly labyrinth: Labyrinth,
  pub readonly pieces: List<Piece>,
  pub readonly stride: Stride,
  pub readonly reach: Reach,
}
  claim @labyrinth.ground.columns <= 7 and @labyrinth.ground.rows <= 6
  claim every piece in @pieces { @labyrinth.ground.is_sand(piece.spot) }
  // There's at most one shell of a kind, and at most one on a spot.
  claim @pieces.size <= 4
  claim every later in 0..@pieces.size {
    every earlier in 0..later {
      @pieces[earlier].kind != @pieces[later].kind and @pieces[earlier].spot != @pieces[later].spot
    }
  }

// Returns none unless the plan keeps the rules above, and those of a labyrinth.
pub fn Layout.of(plan: Plan) -> Layout? {
  claim if result is some(layout) { layout.plan() == plan }

  if plan.columns > most_columns or plan.rows > most_rows { return none }
  if plan.pieces.size > Kind.all.size { return none }
  labyrinth = try Labyrinth.of(plan.ground(), plan.raker, plan.outlets)
  for i, piece in plan.pieces {
    if not labyrinth.ground.is_sand(piece.spot) { return none }
    if plan.pieces[..i].any(it => it.kind == piece.kind or it.spot == piece.spot) { return none }
  }

  Layout {
    labyrinth,
    pieces: plan.pieces,
    stride: try Stride.of(plan.stride),
    reach: try Reach.of(plan.reach),
  }
}

// The beach that a recording starts on. It has as many whole waves as fit in a recording.
pub fn Layout.beach(self) -> Beach {
  claim result.tide.steps() <= 12 < result.tide.steps() + @stride

  shells = @pieces.map(piece => Shell { kind: piece.kind, spot: piece.spot })
  Beach(@labyrinth, shells, Tide { stride: @stride, waves: most_steps / @stride, reach: @reach })
}

pub fn Layout.plan(self) -> Plan { Plan.of(@beach()) }

pub fn Layout.size(self) -> (Extent, Extent) { (@labyrinth.ground.columns, @labyrinth.ground.rows) }

pub fn Layout.spot_of(self, kind: Kind) -> Spot? {
  @pieces.first_where(piece => piece.kind == kind)?.spot
}

// No wave comes, so the shells stay where they are.
pub fn Layout.step(edit self, to: Spot) {
  claim succeeds == (old @labyrinth).can_step(to)
  claim if fails { identical(self, old self) } else { @labyrinth.raker == to }
  claim identical(self, Layout { ..old self, labyrinth: @labyrinth })
  claim identical(@labyrinth.ground, old @labyrinth.ground)

  if not @labyrinth.can_step(to) { fail obstacle_at(@labyrinth.ground, to) }
  @labyrinth.step(to)
}

// Puts the shell on the beach, or moves it if it's there.
pub fn Layout.put(edit self, kind: Kind, spot: Spot) {
  claim succeeds
    == (@labyrinth.ground.is_sand(spot)
      and every other in old @pieces { other.kind == kind or other.spot != spot })
  claim if fails { identical(self, old self) } else { @pieces.has(Piece { kind, spot }) }
  claim every other: Piece {
    other.kind == kind or @pieces.has(other) == (old @pieces).has(other)
  }

  claim identical(self, Layout { ..old self, pieces: @pieces })

  if not @labyrinth.ground.is_sand(spot) { fail obstacle_at(@labyrinth.ground, spot) }
  if @pieces.first_where(it => it.kind != kind and it.spot == spot) is some(other) {
    fail Refusal.on_shell(other.kind)
  }

  // They stay in the order of their kinds, so that one beach has one address.
  @pieces.retain(other => other.kind != kind)
  @pieces.insert(@pieces.count(other => Int(other.kind) < Int(kind)), Piece { kind, spot })
}

pub fn Layout.take_off(edit self, kind: Kind) {
  claim identical(self, Layout { ..old self, pieces: (old @pieces).filter(it => it.kind != kind) })

  if @spot_of(kind) is none { fail Refusal.not_laid(kind) }
  @pieces.retain(other => other.kind != kind)
}

pub fn Layout.put_rock(edit self, spot: Spot) {
  spec before = old @labyrinth
  claim succeeds
    == (before.ground.is_sand(spot)
      and spot != before.raker
      and before.has_room_for(spot)
      and every piece in @pieces { piece.spot != spot })
  claim if fails { identical(self, old self) } else { @differs_only_at(old self, spot) }
  claim every other: Spot {
    before.drains_through(other, spot) or @labyrinth.outlets[other] == before.outlets[other]
  }

  if not @labyrinth.ground.is_sand(spot) { fail obstacle_at(@labyrinth.ground, spot) }
  if @pieces.first_where(it => it.spot == spot) is some(piece) { fail Refusal.on_shell(piece.kind) }
  if spot == @labyrinth.raker { fail Refusal.on_raker }
  @labyrinth = @labyrinth.with_rock(spot) else fail Refusal.cuts_off
}

pub fn Layout.lift_rock(edit self, spot: Spot) {
  spec before = old @labyrinth
  spec groove = before.ground.first_sand_beside(spot)
  claim succeeds == (before.ground.is_rock(spot) and groove is not none)
  claim if fails { identical(self, old self) } else { @differs_only_at(old self, spot) }
  claim if succeeds {
    @labyrinth.outlets == before.outlets.with_item_at(spot, groove)
  }

  if not @labyrinth.ground.is_rock(spot) { fail Refusal.no_rock }
  @labyrinth = @labyrinth.without_rock(spot) else fail Refusal.walled_in
}

// A rock has come or gone on this spot. Nothing else has changed, except for grooves.
pub spec fn Layout.differs_only_at(self, before: Layout, spot: Spot) -> Bool {
  @labyrinth.ground.differs_only_at(before.labyrinth.ground, spot)
    and @labyrinth.raker == before.labyrinth.raker
    and @pieces == before.pieces
    and (@stride, @reach) == (before.stride, before.reach)
}

pub fn Layout.set_waves(edit self, stride: Stride, reach: Reach) {
  @stride = stride
  @reach = reach
}

// Why this can't be a beach's start, if it can't.
pub fn Layout.flaw(self) -> Refusal? {
  claim (result is none)
    == (not @pieces.is_empty() and every piece in @pieces { piece.spot != @labyrinth.raker })

  if @pieces.is_empty() { return :no_shells }
  :under_raker((try @pieces.first_where(piece => piece.spot == @labyrinth.raker)).kind)
}

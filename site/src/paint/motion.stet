// Where everything is, partway through a step and its wave.
import math { pi, tau }
import ../beach { Beach }
import ../grid { Spot, column_of }
import ../shells { Kind, Shell }
import ../stage { Stage }
import ../timeline { Frame }
import ./grooves { Groove, grooves_between, meander }
import ./plane { Point, center, ease, mix }
import ./raker { Pose }

// Where each kind of shell lies when it has to share bare sand.
const corners = [Point(0.25, 0.22), Point(-0.25, 0.22), Point(0.32, -0.14), Point(-0.32, -0.14)]

// Where the three other kinds lie by a dish. They're outside it, and clear of the corners that tell
// a saucer from a bowl. The sides are staggered, in case the next spot has a dish too.
const outskirts = [Point(0.43, -0.08), Point(0.0, 0.45), Point(-0.43, 0.08)]

pub data Turn { stage: Stage, before: read Beach, after: read Beach, walked: F64, washed: F64 }

pub data Drifter { kind: Kind, at: Point, size: F64, angle: F64, is_home: Bool }

// How a shell lies on its spot.
data Berth { offset: Point = Point {}, size: F64 }

pub fn Turn.of(stage: Stage, before: Beach, after: Beach, frame: Frame) -> Turn {
  Turn { stage, before, after, walked: ease(frame.walked), washed: frame.washed }
}

pub fn Turn.grooves(self) -> List<Groove> {
  grooves_between(@before.labyrinth, @after.labyrinth, @walked)
}

// This goes from 0 to 1 as a winning wave draws back.
pub fn Turn.joy(self) -> F64 {
  if @after.outcome() == :won { ease(@washed, start: 0.8) } else { 0.0 }
}

pub fn Turn.pose(self, seconds: F64) -> Pose {
  (from, to) = (@before.labyrinth.raker, @after.labyrinth.raker)
  walking = mix(room_for(@before.shells, from), room_for(@before.shells, to), @walked)
  Pose {
    at: center(from).toward(center(to), @walked),
    faces_left: column_of(to) < column_of(from),
    swing: (tau * @walked).sin(),
    hop: 0.05 * (pi * @walked).sin() + 0.16 * @joy() * (seconds * 5.0).sin().abs(),
    standing_back: mix(walking, room_for(@after.shells, to), ease(@washed, start: 0.2, end: 0.5)),
  }
}

// A shell that's home keeps its place in the dish, so the raker has to make room for it.
fn room_for(shells: [Shell], raker: Spot) -> F64 {
  if shells.any(shell => shell.is_home() and shell.spot == raker) { 1.0 } else { 0.0 }
}

// The shells as they were or as they will be, whichever is nearer.
pub fn Turn.lying(self) -> [Shell] {
  if @washed < 0.5 { @before.shells } else { @after.shells }
}

pub fn Turn.drifters(self) -> List<Drifter> {
  List.filled_by(@after.shells.size, i => @drifter(@before.shells[i], @after.shells[i]))
}

// All shells drift at one speed, so a short route ends early.
fn Turn.drifter(self, was: Shell, now: Shell) -> Drifter {
  route = was.route(@after.labyrinth, @after.tide.reach).map(center)
  length = F64(route.size - 1)
  drift = ease(@washed, start: 0.2, end: 0.9)
  gone = min(drift * F64(@after.tide.reach), length)
  behind = route[gone.floor().to_int_clamped()]
  on_route = behind.toward(route[gone.ceil().to_int_clamped()], gone - gone.floor())

  (left, reached) = (@before.labyrinth.raker, @after.labyrinth.raker)
  share = if route.size == 1 { drift } else { gone / length }
  start = berth(was, @before.shells, left).toward(berth(was, @before.shells, reached), @walked)
  lie = start.toward(berth(now, @after.shells, reached), share)
  Drifter {
    kind: now.kind,
    at: meander(on_route) + lie.offset,
    size: lie.size,
    angle: 0.45 * (pi * gone).sin(),
    is_home: was.is_home() or (now.is_home() and share == 1.0),
  }
}

fn berth(shell: Shell, shells: [Shell], raker: Spot) -> Berth {
  if shell.is_home() {
    if shell.spot == raker { return Berth { offset: Point(0.0, 0.09), size: 0.18 } }
    return Berth { size: 0.2 }
  }

  if shells.first_where(other => other.dish?.spot == shell.spot) is some(owner) {
    side = (Int(shell.kind) - Int(owner.kind)).floor_mod(Kind.all.size) - 1
    return Berth { offset: outskirts[side], size: 0.135 }
  }

  is_crowded = shells.any(other => other.kind != shell.kind and other.spot == shell.spot)
  if is_crowded or shell.spot == raker {
    return Berth { offset: corners[Int(shell.kind)], size: 0.165 }
  }

  Berth { size: 0.24 }
}

fn Berth.toward(self, other: Berth, share: F64) -> Berth {
  Berth { offset: @offset.toward(other.offset, share), size: mix(@size, other.size, share) }
}

// A wave runs over the whole labyrinth, and then draws back, though never as far as it was.
pub fn Turn.sea_edge(self, low_water: F64) -> F64 {
  farthest = F64(@after.labyrinth.ground.rows) + 0.2
  surge = mix(@waterline(@before, low_water), farthest, ease(@washed, end: 0.38))
  mix(surge, @waterline(@after, low_water), ease(@washed, start: 0.5))
}

fn Turn.waterline(self, beach: Beach, low_water: F64) -> F64 {
  // In Record there are still dishes to set after the last wave, so only a game's sea stays in.
  if @stage == :playing and beach.outcome() == :flooded {
    return F64(beach.labyrinth.ground.rows) - 0.1
  }

  mix(low_water, -0.05, F64(beach.waves_so_far()) / F64(beach.tide.waves))
}

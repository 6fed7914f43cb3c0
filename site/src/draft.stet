// A beach that's being made, in its two stages.
import ./beach { Beach }
import ./grid { Spot }
import ./history { History, Winding }
import ./homemade { Homemade }
import ./layout { Layout, Plan, Reach, Stride }
import ./recording { Move, Recording }
import ./refusal { Refusal }
import ./shells { Kind }
import ./stage { Stage }

pub type Change =
  | step(Spot)
  | put(Kind, Spot)
  | take_off(Kind)
  | put_rock(Spot)
  | lift_rock(Spot)
  | waves(Stride, Reach)

pub type Draft {
  pub readonly layouts: History<Layout>,
  // The latest recording that has a step. It's kept whatever becomes of the layout.
  pub readonly recordings: History<Recording>? = none,
  pub readonly is_recording: Bool = false,
  pub name: Text = "",
}
  claim if @is_recording { @layouts.now().flaw() is none }
  // The size stays fixed.
  claim every layout in @layouts.versions { layout.size() == @layouts.versions[0].size() }
  // All of a recording is made on one layout.
  claim if @recordings is some(history) {
    every recording in history.versions { recording.layout.plan() == history.now().layout.plan() }
  }

pub fn Draft.new(layout: Layout) -> Draft { Draft { layouts: History(layout) } }

// It's in Lay out, with one change between each layout and the next, and has `recorded`'s
// recording.
pub fn Draft.resume(layouts: [Layout], at: Int, recorded: Draft) -> Draft? {
  proved require 0 <= at < layouts.size
  spec size = recorded.layouts.now().size()
  claim (result is not none) == every layout in layouts { layout.size() == size }
  claim if result is some(draft) {
    identical(draft.layouts.versions[..], layouts)
      and draft.layouts.at == at
      and identical(draft.recordings, recorded.recordings)
  }

  if layouts.any(it => it.size() != recorded.layouts.now().size()) { return none }
  Draft { layouts: History.of(layouts, at), recordings: recorded.recordings }
}

// The kept recording, if it was made on the layout as it is now.
pub fn Draft.recordings_here(self) -> read History<Recording>? {
  history = try @recordings
  if history.now().layout.plan() == @layouts.now().plan() { history } else { none }
}

// What Record shows. It's none in Lay out.
pub fn Draft.recording(self) -> Recording? {
  claim (result is not none) == @is_recording

  // A recording is only ever shown on the very layout that it was made on.
  claim if result is some(shown) { shown.layout.plan() == @layouts.now().plan() }
  claim if result is some(shown) {
    if @recordings is some(kept) and kept.now().layout.plan() == @layouts.now().plan() {
      identical(shown, kept.now())
    } else {
      shown.moves.is_empty()
    }
  }

  if not @is_recording { return none }
  if @recordings_here() is some(history) { return history.now() }
  Recording(@layouts.now()) catch _ { panic("Record takes no layout that has a flaw") }
}

pub fn Draft.stage(self) -> Stage {
  if @is_recording { :recording } else { :laying_out }
}

pub fn Draft.beach(self) -> Beach { @recording()?.beach else @layouts.now().beach() }

// The picture takes a turn for each step in Record, and for each change in Lay out.
pub fn Draft.turns(self) -> Int { @recording()?.beach.steps else @layouts.at }

// The turn may be one that was undone.
fn Draft.beach_after(self, turn: Int) -> Beach {
  if turn == @turns() { return @beach() }
  if @is_recording {
    return @recordings_here()?.versions.last_where(it => it.beach.steps == turn)?.beach
      else panic("no such step")
  }

  @layouts.versions[turn].beach()
}

// The beach before a turn and after it. A shell or a rock that's put down or taken off doesn't
// drift there, so its turn begins with that done.
pub fn Draft.ends_of(self, turn: Int) -> (Beach, Beach) {
  (before, after) = (@beach_after(max(turn - 1, 0)), @beach_after(turn))
  is_placing = before.shells != after.shells or before.labyrinth.ground != after.labyrinth.ground
  if is_placing and not @is_recording { (after, after) } else { (before, after) }
}

// One that changes nothing leaves nothing to undo.
pub fn Draft.change(edit self, change: Change) {
  claim if @layouts.now().plan() == (old @layouts).now().plan() { identical(self, old self) }
  claim identical(@recordings, old @recordings)

  // The rocks change only when the maker puts one down or lifts one.
  spec before = (old @layouts).now()
  claim if succeeds and change is :put_rock(spot) | :lift_rock(spot) {
    @layouts.now().differs_only_at(before, spot)
  } else {
    @layouts.now().labyrinth.ground == before.labyrinth.ground
  }

  var layout = copy @layouts.now()
  match change {
    :step(to) => layout.step(to)
    :put(kind, spot) => layout.put(kind, spot)
    :take_off(kind) => layout.take_off(kind)
    :put_rock(spot) => layout.put_rock(spot)
    :lift_rock(spot) => layout.lift_rock(spot)
    :waves(stride, reach) => layout.set_waves(stride, reach)
  }

  if layout.plan() == @layouts.now().plan() { return }
  @layouts.push(layout)
  @is_recording = false
}

pub fn Draft.record(edit self) {
  claim identical(self, Draft { ..old self, is_recording: @is_recording })

  if @layouts.now().flaw() is some(flaw) { fail flaw }
  @is_recording = true
}

pub fn Draft.lay_out(edit self) {
  claim identical(self, Draft { ..old self, is_recording: false })

  @is_recording = false
}

pub fn Draft.make(edit self, move: Move) {
  claim if fails { identical(self, old self) } else { identical(@layouts, old @layouts) }

  // Only a step replaces a recording that was made on another layout.
  claim if succeeds and (old self).recordings_here() is none { move is :step(_) }

  before = @recording() else fail Refusal.no_wave
  var after = copy before
  after.make(move)
  if @recordings_here() is none { @recordings = History(before) }
  if edit @recordings is some(history) { history.push(after) }
}

pub fn Draft.step(edit self, to: Spot) {
  if @is_recording { @make(:step(to)) } else { @change(:step(to)) }
}

pub fn Draft.can_wind(self, winding: Winding) -> Bool {
  if not @is_recording { return @layouts.can_wind(winding) }
  @recordings_here()?.can_wind(winding) == true
}

pub fn Draft.wind(edit self, winding: Winding) {
  // No Undo, Redo or Restart drops a layout, or any move of the recording.
  claim identical(@layouts.versions, (old @layouts).versions)
  claim identical(@recordings?.versions, (old @recordings)?.versions)

  if not @is_recording { return @layouts.wind(winding) }
  if @can_wind(winding) and edit @recordings is some(history) { history.wind(winding) }
}

pub proof fn undo_takes_back_a_rock(start: Draft, change: Change) {
  require change is :put_rock(_) | :lift_rock(_)
  claim if changed_and_undone(start, change) is some(undone) {
    identical(undone.layouts.now(), start.layouts.now())
  }
}

spec fn changed_and_undone(start: Draft, change: Change) -> Draft? {
  var draft = start
  draft.change(change) catch _ { return none }
  draft.wind(:undo)
  draft
}

pub fn Draft.finish(self) -> Homemade {
  claim if succeeds { Plan.of(result.puzzle().start) == @layouts.now().plan() }

  (@recording() else fail Refusal.lacks_dishes).finish(@name)
}

// A beach that's being made, in its two stages.
import ./beach { Beach }
import ./grid { Spot }
import ./history { History, Winding }
import ./homemade { Homemade }
import ./layout { Layout, Reach, Stride }
import ./recording { Move, Recording }
import ./refusal { Refusal }
import ./shells { Kind }

pub type Change =
  | step(Spot)
  | put(Kind, Spot)
  | take_off(Kind)
  | put_rock(Spot)
  | lift_rock(Spot)
  | waves(Stride, Reach)

pub type Draft {
  pub readonly layouts: History<Layout>,
  // These are kept on going back to Lay out, until something there changes.
  pub readonly recordings: History<Recording>? = none,
  pub readonly is_recording: Bool = false,
  pub name: Text = "",
}
  claim if @is_recording { @recordings is not none }
  // The size stays fixed.
  claim every layout in @layouts.versions { layout.size() == @layouts.versions[0].size() }
  // No recording outlives the layout that it was made on.
  claim if @recordings is some(history) {
    every recording in history.versions { recording.layout.plan() == @layouts.now().plan() }
  }

pub fn Draft.new(layout: Layout) -> Draft { Draft { layouts: History(layout) } }

// To Undo, all that led from one layout to the other is a single change.
pub fn Draft.resume(origin: Layout, layout: Layout, undone: [Layout]) -> Draft? {
  claim (result is not none)
    == (origin.size() == layout.size() and every other in undone { other.size() == layout.size() })
  claim if result is some(draft) {
    draft.layouts.now().plan() == layout.plan() and identical(draft.layouts.versions[0], origin)
  }

  if origin.size() != layout.size() or undone.any(it => it.size() != layout.size()) { return none }
  var layouts = History(origin)
  if layout.plan() != origin.plan() { layouts.push(layout) }
  layouts.add_undone(undone)
  Draft { layouts }
}

// It's none in Lay out.
pub fn Draft.recording(self) -> read Recording? {
  if @is_recording and @recordings is some(history) { history.now() } else { none }
}

pub fn Draft.beach(self) -> Beach { @recording()?.beach else @layouts.now().beach() }

// The picture takes a turn for each step in Record, and for each change in Lay out.
pub fn Draft.turns(self) -> Int { @recording()?.beach.steps else @layouts.at }

// The turn may be one that was undone.
pub fn Draft.beach_after(self, turn: Int) -> Beach {
  if turn == @turns() { return @beach() }
  if @is_recording and @recordings is some(history) {
    return history.versions.last_where(it => it.beach.steps == turn)?.beach
      else panic("no such step")
  }

  @layouts.versions[turn].beach()
}

// A shell or a rock that's put down or taken off doesn't drift there, so its turn begins with that
// done.
pub fn Draft.beach_before(self, turn: Int) -> Beach {
  (before, after) = (@beach_after(max(turn - 1, 0)), @beach_after(turn))
  is_placing = before.shells != after.shells or before.labyrinth.ground != after.labyrinth.ground
  if is_placing and not @is_recording { after } else { before }
}

// One that changes nothing leaves nothing to undo, and keeps the recording.
pub fn Draft.change(edit self, change: Change) {
  claim if @layouts.now().plan() == (old @layouts).now().plan() { identical(self, old self) }

  // The rocks change only when the maker puts one down or lifts one, and that clears the recording.
  spec before = (old @layouts).now()
  claim if succeeds and change is :put_rock(spot) | :lift_rock(spot) {
    @layouts.now().differs_only_at(before, spot) and @recordings is none
  } else {
    @layouts.now().labyrinth.ground == before.labyrinth.ground
  }

  var layout = copy @layouts.now()
  match change {
    :step(to) => layout.step(to)
    :put(kind, spot) => layout.put(kind, spot)
    :take_off(kind) => layout.take_off(kind)
    :put_rock(spot) => layout.put_rock(spot)
    :lift_rock(spot) => layout.lift_rock(spot)
    :waves(stride, reach) => layout.set_waves(stride, reach)
  }

  if layout.plan() == @layouts.now().plan() { return }
  @layouts.push(layout)
  @recordings = none
  @is_recording = false
}

pub fn Draft.record(edit self) {
  if @recordings is none { @recordings = History(Recording(@layouts.now())) }
  @is_recording = true
}

pub fn Draft.lay_out(edit self) { @is_recording = false }

pub fn Draft.make(edit self, move: Move) {
  var recording = copy (@recording() else fail Refusal.no_wave)
  recording.make(move)
  if edit @recordings is some(history) { history.push(recording) }
}

pub fn Draft.can_step(self, to: Spot) -> Bool {
  @recording()?.beach.can_step(to) else @layouts.now().labyrinth.can_step(to)
}

pub fn Draft.step(edit self, to: Spot) {
  if @is_recording { @make(:step(to)) } else { @change(:step(to)) }
}

pub fn Draft.can_wind(self, winding: Winding) -> Bool {
  if @is_recording and @recordings is some(history) { return history.can_wind(winding) }
  @layouts.can_wind(winding)
}

pub fn Draft.wind(edit self, winding: Winding) {
  if @is_recording and edit @recordings is some(history) { return history.wind(winding) }
  before = @layouts.now().plan()
  @layouts.wind(winding)
  if @layouts.now().plan() != before { @recordings = none }
}

pub proof fn undo_takes_back_a_rock(start: Draft, change: Change) {
  require change is :put_rock(_) | :lift_rock(_)
  claim if changed_and_undone(start, change) is some(undone) {
    identical(undone.layouts.now(), start.layouts.now())
  }
}

spec fn changed_and_undone(start: Draft, change: Change) -> Draft? {
  var draft = start
  draft.change(change) catch _ { return none }
  draft.wind(:undo)
  draft
}

pub fn Draft.finish(self) -> Homemade {
  (@recording() else fail Refusal.lacks_dishes).finish(@name)
}

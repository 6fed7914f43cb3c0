// A beach that's being made, in its two stages.
import ./beach { Beach }
import ./grid { Spot }
import ./history { History, Winding }
import ./homemade { Homemade }
import ./kept_recording { KeptRecording }
import ./layout { Layout, Plan, Reach, Stride }
import ./recording { Move, Recording }
import ./refusal { Refusal }
import ./shells { Kind }
import ./stage { Stage }

pub type Change =
  | step(Spot)
  | put(Kind, Spot)
  | take_off(Kind)
  | put_rock(Spot)
  | lift_rock(Spot)
  | waves(Stride, Reach)

pub type Draft {
  pub readonly layouts: History<Layout>,
  // The latest recording that has a step. It's kept whatever becomes of the layout, and is "set
  // aside" while that isn't the one that it was made on.
  pub readonly kept: KeptRecording? = none,
  pub readonly is_recording: Bool = false,
  pub name: Text = "",
}
  claim if @is_recording { @layouts.now().flaw() is none }
  // The size stays fixed.
  claim every layout in @layouts.versions { layout.size() == @layouts.versions[0].size() }

pub fn Draft.new(layout: Layout) -> Draft { Draft { layouts: History(layout) } }

// It's in Lay out, or none if its parts aren't all of one size.
pub fn Draft.resume(layouts: History<Layout>, kept: KeptRecording?) -> Draft? {
  spec first = layouts.versions[0].size()
  claim (result is not none)
    == ((kept is none or kept?.layout().size() == first)
      and every layout in layouts.versions { layout.size() == first })
  claim if result is some(draft) {
    identical(draft.layouts, layouts) and identical(draft.kept, kept)
  }

  size = layouts.now().size()
  if kept is some(recorded) and recorded.layout().size() != size { return none }
  if layouts.versions.any(it => it.size() != size) { return none }
  Draft { layouts, kept }
}

// The kept recording, unless it's set aside.
pub fn Draft.kept_here(self) -> read KeptRecording? {
  kept = try @kept
  if kept.layout().plan() == @layouts.now().plan() { kept } else { none }
}

// What Record shows: the kept recording, or else one with no moves. It's none in Lay out.
pub fn Draft.shown_recording(self) -> Recording? {
  claim (result is not none) == @is_recording

  // A recording is only ever shown on the very layout that it was made on.
  claim if result is some(shown) { shown.layout.plan() == @layouts.now().plan() }
  claim if result is some(shown) {
    if @kept is some(kept) and kept.history.now().layout.plan() == @layouts.now().plan() {
      identical(shown, kept.history.now())
    } else {
      shown.moves.is_empty()
    }
  }

  if not @is_recording { return none }
  if @kept_here() is some(kept) { return kept.history.now() }
  Recording(@layouts.now()) catch _ { panic("Record takes no layout that has a flaw") }
}

pub fn Draft.stage(self) -> Stage {
  if @is_recording { :recording } else { :laying_out }
}

pub fn Draft.beach(self) -> Beach { @shown_recording()?.beach else @layouts.now().beach() }

// The picture takes a turn for each step in Record, and for each change in Lay out.
pub fn Draft.turns(self) -> Int { @shown_recording()?.beach.steps else @layouts.at }

// The turn may be one that was undone.
fn Draft.beach_after(self, turn: Int) -> Beach {
  if turn == @turns() { return @beach() }
  if @is_recording {
    return @kept_here()?.history.versions.last_where(it => it.beach.steps == turn)?.beach
      else panic("no such step")
  }

  @layouts.versions[turn].beach()
}

// The beach before a turn and after it. A shell or a rock that's put down or taken off doesn't
// drift there, so its turn begins with that done.
pub fn Draft.ends_of(self, turn: Int) -> (Beach, Beach) {
  (before, after) = (@beach_after(max(turn - 1, 0)), @beach_after(turn))
  is_placing = before.shells != after.shells or before.labyrinth.ground != after.labyrinth.ground
  if is_placing and not @is_recording { (after, after) } else { (before, after) }
}

// One that changes nothing leaves nothing to undo.
pub fn Draft.change(edit self, change: Change) {
  claim if @layouts.now().plan() == (old @layouts).now().plan() { identical(self, old self) }
  claim identical(@kept, old @kept)

  // The rocks change only when the maker puts one down or lifts one.
  spec before = (old @layouts).now()
  claim if succeeds and change is :put_rock(spot) | :lift_rock(spot) {
    @layouts.now().differs_only_at(before, spot)
  } else {
    @layouts.now().labyrinth.ground == before.labyrinth.ground
  }

  var layout = copy @layouts.now()
  match change {
    :step(to) => layout.step(to)
    :put(kind, spot) => layout.put(kind, spot)
    :take_off(kind) => layout.take_off(kind)
    :put_rock(spot) => layout.put_rock(spot)
    :lift_rock(spot) => layout.lift_rock(spot)
    :waves(stride, reach) => layout.set_waves(stride, reach)
  }

  if layout.plan() == @layouts.now().plan() { return }
  @layouts.push(layout)
  @is_recording = false
}

pub fn Draft.record(edit self) {
  claim identical(self, Draft { ..old self, is_recording: @is_recording })

  if @layouts.now().flaw() is some(flaw) { fail flaw }
  @is_recording = true
}

pub fn Draft.lay_out(edit self) {
  claim identical(self, Draft { ..old self, is_recording: false })

  @is_recording = false
}

pub fn Draft.make(edit self, move: Move) {
  claim if fails { identical(self, old self) } else { identical(@layouts, old @layouts) }

  // Only a step replaces a recording that was made on another layout.
  claim if succeeds and (old self).kept_here() is none { move is :step(_) }

  if not @is_recording { fail Refusal.no_wave }
  if @kept_here() is not none and edit @kept is some(kept) { return kept.make(move) }
  @kept = KeptRecording(@layouts.now(), move)
}

pub fn Draft.step(edit self, to: Spot) {
  if @is_recording { @make(:step(to)) } else { @change(:step(to)) }
}

pub fn Draft.can_wind(self, winding: Winding) -> Bool {
  if not @is_recording { return @layouts.can_wind(winding) }
  @kept_here()?.history.can_wind(winding) == true
}

pub fn Draft.wind(edit self, winding: Winding) {
  // No Undo, Redo or Restart drops a layout, or any move of the recording.
  claim identical(@layouts.versions, (old @layouts).versions)
  claim identical(@kept?.history.versions, (old @kept)?.history.versions)

  if not @is_recording { return @layouts.wind(winding) }
  if @can_wind(winding) and edit @kept is some(kept) { kept.wind(winding) }
}

pub proof fn undo_takes_back_a_rock(start: Draft, change: Change) {
  require change is :put_rock(_) | :lift_rock(_)
  claim if changed_and_undone(start, change) is some(undone) {
    identical(undone.layouts.now(), start.layouts.now())
  }
}

spec fn changed_and_undone(start: Draft, change: Change) -> Draft? {
  var draft = start
  draft.change(change) catch _ { return none }
  draft.wind(:undo)
  draft
}

pub fn Draft.finish(self) -> Homemade {
  claim if succeeds { Plan.of(result.puzzle().start) == @layouts.now().plan() }

  (@shown_recording() else fail Refusal.lacks_dishes).finish(@name)
}

// What's saved of a draft. Nothing in it is trusted: the layouts are checked, and the moves are
// made again.
import json { Json }
import ./draft { Draft }
import ./grid { Extent }
import ./history { History }
import ./kept_recording { KeptRecording }
import ./layout { Layout, Plan }
import ./recording { Move }

// A recording, and the layout that it was made on. The moves beyond the first `made` have been
// undone.
pub data SavedRecording { layout: Plan, moves: List<Move>, made: Int }
pub SavedRecording is Json

// Lay out's changes lead from `origin` through `earlier` to `layout`, and on through `undone`.
//
// The kept recording has two places. If it was made on `layout`, it's in `moves` and `made`.
// Otherwise it's `set_aside`, where no earlier version of the page can mistake it for this
// layout's.
pub data SavedDraft {
  origin: Plan,
  earlier: List<Plan> = [],
  layout: Plan,
  undone: List<Plan> = [],
  moves: List<Move>,
  made: Int,
  set_aside: SavedRecording? = none,
  is_recording: Bool,
  name: Text,
}

pub SavedDraft is Json { is_saved = true }

pub fn SavedDraft.of(draft: Draft) -> SavedDraft {
  here = draft.kept_here().map(SavedRecording.of)
  set_aside = if here is none { draft.kept.map(SavedRecording.of) } else { none }
  SavedDraft {
    origin: draft.layouts.versions[0].plan(),
    earlier: stops_for_undo(draft.layouts, set_aside?.layout),
    layout: draft.layouts.now().plan(),
    undone: stops_for_redo(draft.layouts, set_aside?.layout),
    moves: here?.moves else [],
    made: here?.made else 0,
    set_aside,
    is_recording: draft.is_recording,
    name: draft.name,
  }
}

// It's none if anything breaks a rule, even a move that was undone.
pub fn SavedDraft.resume(self) -> Draft? {
  (layouts, recording) = (try @layouts(), try @recording())
  kept = if recording.is_blank(layouts.now().size()) { none } else { some(try recording.replay()) }
  var draft = try Draft.resume(layouts, kept)
  draft.name = @name
  if @is_recording {
    draft.record() catch _ { return none }
  }

  draft
}

// The earlier changes are saved as one. But if they pass the layout that a recording is set aside
// for, Undo has to stop there, or nothing would lead back to it. It stops at the origin anyway.
fn stops_for_undo(layouts: History<Layout>, recorded_on: Plan?) -> List<Plan> {
  plan = recorded_on else return []
  is_origin = layouts.versions[0].plan() == plan
  if not is_origin and has_plan(layouts.versions[..layouts.at], plan) { [plan] } else { [] }
}

// The undone changes are saved in the same way, and end at the furthest layout.
fn stops_for_redo(layouts: History<Layout>, recorded_on: Plan?) -> List<Plan> {
  var stops = List<Plan>()
  if recorded_on is some(plan) and has_plan(layouts.versions[layouts.at + 1..], plan) {
    stops.push(plan)
  }

  furthest = layouts.furthest().plan()
  if furthest != (stops.last() else layouts.now().plan()) { stops.push(furthest) }
  stops
}

fn has_plan(layouts: [Layout], plan: Plan) -> Bool { layouts.any(it => it.plan() == plan) }

fn SavedDraft.layouts(self) -> History<Layout>? {
  var done: List<Plan> = [@origin] + @earlier
  if done.last() != @layout { done.push(@layout) }
  var layouts = List<Layout>()
  for plan in done + @undone { layouts.push(try Layout.of(plan)) }
  History.of(layouts, done.size - 1)
}

// The recording, from whichever place it's in. It's none if there's something in both.
fn SavedDraft.recording(self) -> SavedRecording? {
  aside = @set_aside else return SavedRecording { layout: @layout, moves: @moves, made: @made }
  if @moves.is_empty() and @made == 0 { aside } else { none }
}

fn SavedRecording.of(kept: KeptRecording) -> SavedRecording {
  SavedRecording { layout: kept.layout().plan(), moves: kept.moves(), made: kept.history.at }
}

// Whether it says, with no sign of damage, that a draft of this size has no recording.
fn SavedRecording.is_blank(self, size: (Extent, Extent)) -> Bool {
  @moves.is_empty() and @made == 0 and Layout.of(@layout)?.size() == size
}

fn SavedRecording.replay(self) -> KeptRecording? {
  if not (0 <= @made <= @moves.size) { return none }
  var kept = KeptRecording(try Layout.of(@layout), try @moves.first()) catch _ { return none }
  for move in @moves[1..] {
    kept.make(move) catch _ { return none }
  }

  for _ in @made..@moves.size { kept.wind(:undo) }
  kept
}

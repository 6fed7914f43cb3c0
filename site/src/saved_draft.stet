// What's saved of a draft. Nothing in it is trusted: the layouts are checked, and the moves are
// made again.
import json { Json }
import ./draft { Draft }
import ./history { History }
import ./layout { Layout, Plan }
import ./recording { Move, Recording }

// A recording, and the layout that it was made on. The moves beyond the first `made` have been
// undone.
pub data SavedRecording { layout: Plan, moves: List<Move>, made: Int }
pub SavedRecording is Json

// Lay out's changes lead from `origin` through `earlier` to `layout`, and on through `undone`.
// `moves` and `made` are a recording on `layout`. One that was made on any other is `set_aside`,
// where no earlier version of the page can mistake it for this one's.
pub data SavedDraft {
  origin: Plan,
  earlier: List<Plan> = [],
  layout: Plan,
  undone: List<Plan> = [],
  moves: List<Move>,
  made: Int,
  set_aside: SavedRecording? = none,
  is_recording: Bool,
  name: Text,
}

pub SavedDraft is Json { is_saved = true }

pub fn SavedDraft.of(draft: Draft) -> SavedDraft {
  (layouts, at) = (draft.layouts.versions[..], draft.layouts.at)
  (layout, furthest) = (layouts[at].plan(), layouts[layouts.size - 1].plan())
  here = draft.recordings_here().map(SavedRecording.of)
  set_aside = if here is none { draft.recordings.map(SavedRecording.of) } else { none }
  var undone = stop_among(layouts[at..], set_aside)
  if furthest != (undone.last() else layout) { undone.push(furthest) }
  SavedDraft {
    origin: layouts[0].plan(),
    earlier: stop_among(layouts[..at + 1], set_aside),
    layout,
    undone,
    moves: here?.moves else [],
    made: here?.made else 0,
    set_aside,
    is_recording: draft.is_recording,
    name: draft.name,
  }
}

// The changes from the first of these layouts to the last are saved as one, unless the recording's
// layout lies between. Undo and Redo have to stop there, or nothing would lead back to it.
fn stop_among(layouts: [Layout], set_aside: SavedRecording?) -> List<Plan> {
  plan = set_aside?.layout else return []
  if layouts.find_where(it => it.plan() == plan) is some(1..) { [plan] } else { [] }
}

// It's none if anything breaks a rule, even a move that was undone.
pub fn SavedDraft.resume(self) -> Draft? {
  if @set_aside is not none and not (@moves.is_empty() and @made == 0) { return none }
  recorded =
    try (@set_aside else SavedRecording { layout: @layout, moves: @moves, made: @made }).replay()
  var done: List<Plan> = [@origin] + @earlier
  if done.last() != @layout { done.push(@layout) }
  var layouts = List<Layout>()
  for plan in done + @undone { layouts.push(try Layout.of(plan)) }
  var draft = try Draft.resume(layouts, done.size - 1, recorded)
  draft.name = @name
  if @is_recording {
    draft.record() catch _ { return none }
  }

  draft
}

fn SavedRecording.of(history: History<Recording>) -> SavedRecording {
  furthest = history.versions[history.versions.size - 1]
  SavedRecording { layout: furthest.layout.plan(), moves: furthest.moves, made: history.at }
}

// A draft that has just this recording.
fn SavedRecording.replay(self) -> Draft? {
  if not (0 <= @made <= @moves.size) { return none }
  var draft = Draft(try Layout.of(@layout))
  if @moves.is_empty() { return draft }
  {
    draft.record()
    for move in @moves { draft.make(move) }
  } catch _ {
    return none
  }

  for _ in @made..@moves.size { draft.wind(:undo) }
  draft
}

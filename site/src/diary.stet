// What's saved of a draft. Nothing in it is trusted: the layouts are checked, and the moves are
// made again.
import json { Json }
import ./draft { Draft }
import ./layout { Layout, Plan }
import ./recording { Move }

// In Lay out, Restart leads to `origin`, and Redo leads through `undone`. The moves beyond the
// first `made` have been undone.
pub data Diary {
  origin: Plan,
  layout: Plan,
  undone: List<Plan> = [],
  moves: List<Move>,
  made: Int,
  is_recording: Bool,
  name: Text,
}

pub Diary is Json { is_saved = true }

pub fn Diary.of(draft: Draft) -> Diary {
  layouts = draft.layouts.versions
  (layout, furthest) = (draft.layouts.now().plan(), layouts[layouts.size - 1].plan())
  Diary {
    origin: layouts[0].plan(),
    layout,
    undone: if furthest == layout { [] } else { [furthest] },
    moves: draft.recordings?.versions.last()?.moves else [],
    made: draft.recordings?.at else 0,
    is_recording: draft.is_recording,
    name: draft.name,
  }
}

// It's none if anything breaks a rule, even a move that was undone.
pub fn Diary.resume(self) -> Draft? {
  if not (0 <= @made <= @moves.size) { return none }
  var draft =
    try Draft.resume(try Layout.of(@origin), try Layout.of(@layout), try layouts_of(@undone))
  draft.name = @name
  if not @is_recording and @moves.is_empty() { return draft }
  {
    draft.record()
    for move in @moves { draft.make(move) }
  } catch _ {
    return none
  }

  for _ in @made..@moves.size { draft.wind(:undo) }
  if not @is_recording { draft.lay_out() }
  draft
}

fn layouts_of(plans: [Plan]) -> List<Layout>? {
  layouts = plans.filter_map(Layout.of)
  if layouts.size == plans.size { layouts } else { none }
}

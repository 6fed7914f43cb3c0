// The one recording that a draft keeps, with all that Undo and Redo can reach of it.
import ./history { History, Winding }
import ./layout { Layout }
import ./recording { Move, Recording }

pub type KeptRecording { pub readonly history: History<Recording> }
  // All of it is made on one layout.
  claim every version in @history.versions { version.layout.plan() == @history.now().layout.plan() }

// There's nothing to keep until a first move has been allowed.
pub fn KeptRecording.new(layout: Layout, first: Move) -> KeptRecording {
  var kept = KeptRecording { history: History(Recording(layout)) }
  kept.make(first)
  kept
}

// The layout that it was made on.
pub fn KeptRecording.layout(self) -> read Layout { @history.now().layout }

// Every move, including those that were undone.
pub fn KeptRecording.moves(self) -> [Move] { @history.furthest().moves }

pub fn KeptRecording.make(edit self, move: Move) {
  var next = copy @history.now()
  next.make(move)
  @history.push(next)
}

pub fn KeptRecording.wind(edit self, winding: Winding) { @history.wind(winding) }

// Every version of one stage of a draft. Undo, Redo and Restart work on them as they do on a walk.

// The versions beyond `at` have been undone.
pub type History<T> {
  pub readonly versions: List<T>,
  pub readonly at: Int,
  // Where it stood before a Restart, for as long as Undo can take that back.
  restarted_from: Int? = none,
}
  claim 0 <= @at < @versions.size
  claim if @restarted_from is some(stood) { @at == 0 and 0 < stood < @versions.size }

pub type Winding = undo | redo | restart

pub fn History.new<T>(take first: T) -> History<T> { History { versions: [first], at: 0 } }

pub fn History.of<T>(take versions: List<T>, at: Int) -> History<T> {
  proved require 0 <= at < versions.size

  History { versions, at }
}

pub fn History.now(self) -> read T { @versions[@at] }

pub fn History.push(edit self, take version: T) {
  @versions.truncate(@at + 1)
  @versions.push(version)
  @at += 1
  @restarted_from = none
}

pub fn History.can_wind(self, winding: Winding) -> Bool {
  match winding {
    :undo => @at > 0 or @restarted_from is not none
    :redo => @at + 1 < @versions.size
    :restart => @at > 0
  }
}

pub fn History.wind(edit self, winding: Winding) {
  claim identical(@versions, old @versions)
  claim @at == match winding {
    :undo => (old @restarted_from) else max(old @at - 1, 0)
    :redo => min(old @at + 1, @versions.size - 1)
    :restart => 0
  }

  // Undo takes back a Restart, even after a second one.
  claim if winding == :restart {
    @restarted_from == if old @at > 0 { some(old @at) } else { old @restarted_from }
  }

  if not @can_wind(winding) { return }
  stood = @at
  @at = match winding {
    :undo => @restarted_from else (stood - 1)
    :redo => stood + 1
    :restart => 0
  }

  @restarted_from = if winding == :restart { some(stood) } else { none }
}

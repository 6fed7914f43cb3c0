// Undo, Redo and Restart. A game's walk, a draft's layouts and its recording each have a history.

// The versions beyond `at` have been undone. They're kept for Redo, and so that the picture can
// play them backward.
pub type History<T> {
  pub readonly versions: List<T>,
  pub readonly at: Int,
  // Where it stood before a Restart, for as long as Undo can take that back.
  pub readonly restarted_from: Int? = none,
}
  claim 0 <= @at < @versions.size
  claim if @restarted_from is some(stood) { @at == 0 and 0 < stood < @versions.size }

pub type Winding = undo | redo | restart

pub fn History.new<T>(take first: T) -> History<T> { History { versions: [first], at: 0 } }

pub fn History.of<T>(take versions: List<T>, at: Int) -> History<T> {
  proved require 0 <= at < versions.size

  History { versions, at }
}

pub fn History.now(self) -> read T { @versions[@at] }

// Where Redo ends.
pub fn History.furthest(self) -> read T { @versions[@versions.size - 1] }

pub fn History.push(edit self, take version: T) {
  claim every n in 0..=old @at { identical(@versions[n], (old @versions)[n]) }

  // A new version leaves nothing to redo, and no Restart to take back.
  claim @at == old @at + 1 and @versions.size == @at + 1 and @restarted_from is none

  @versions.truncate(@at + 1)
  @versions.push(version)
  @at += 1
  @restarted_from = none
}

// Goes back or forward to this version, or as near to it as there is.
pub fn History.wind_to(edit self, at: Int) {
  claim identical(@versions, old @versions) and @restarted_from is none
  claim if 0 <= at < @versions.size { @at == at }
  claim if at < 0 { @at == 0 }
  claim if at >= @versions.size { @at == @versions.size - 1 }

  @at = at.clamp(0, @versions.size - 1)
  @restarted_from = none
}

pub fn History.can_wind(self, winding: Winding) -> Bool {
  match winding {
    :undo => @at > 0 or @restarted_from is not none
    :redo => @at + 1 < @versions.size
    :restart => @at > 0
  }
}

pub fn History.wind(edit self, winding: Winding) {
  claim identical(@versions, old @versions)
  claim @at == match winding {
    :undo => (old @restarted_from) else max(old @at - 1, 0)
    :redo => min(old @at + 1, @versions.size - 1)
    :restart => 0
  }

  // Undo takes back a Restart, even after a second one.
  claim if winding == :restart {
    @restarted_from == if old @at > 0 { some(old @at) } else { old @restarted_from }
  }

  match winding {
    :undo => @wind_to(@restarted_from else (@at - 1))
    :redo => @wind_to(@at + 1)
    :restart => if @at > 0 {
      @restarted_from = @at
      @at = 0
    }
  }
}

// This lets a claim say that a type winds its history, without giving the rule again.
pub spec fn wound<T: Copy>(before: History<T>, winding: Winding) -> History<T> {
  var history = before
  history.wind(winding)
  history
}

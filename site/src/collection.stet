// What the player has won, which is saved in their browser.
import json { Json }
import ./coast { coves }
import ./places { Place }

// A pearl is for a beach that was solved with no hints.
pub type Prize = tick | pearl
Prize is Json

// The keys are the places' codes.
pub data Collection { prizes: Map<Text, Prize> = Map() }
pub Collection is Json

pub fn Collection.award(edit self, code: Str, prize: Prize) {
  claim (@prizes.get(code) == :pearl) == (prize == :pearl or (old @prizes).get(code) == :pearl)
  claim @prizes.has(code)

  // No other beach gains, loses or changes its prize.
  claim every other: Text {
    other == code or @prizes.get(other) == (old @prizes).get(other)
  }

  // Playing again never costs a prize.
  claim every other, had in old @prizes {
    @prizes.get(other) == had or @prizes.get(other) == :pearl
  }

  if @prizes.get(code) != :pearl { @prizes[code] = prize }
}

pub fn Collection.prize_at(self, place: Place) -> Prize? { @prizes.get(place.code()) }

pub fn Collection.first_unsolved(self) -> Place? {
  claim match result {
    some(:cove(index)) => @prize_at(:cove(index)) is none
      and every earlier in 0..index { @prize_at(:cove(earlier)) is not none }
    some(_) => false
    none => every index in 0..coves.size { @prize_at(:cove(index)) is not none }
  }

  for index in 0..coves.size {
    if @prize_at(:cove(index)) is none { return :cove(index) }
  }

  none
}

// Whether a win here would leave no named beach unsolved, for the first time.
pub fn Collection.lacks_only(self, place: Place) -> Bool {
  claim result
    == (place is :cove(last)
      and every index in 0..coves.size { (@prize_at(:cove(index)) is none) == (index == last) })

  :cove(last) = place else return false
  for index in 0..coves.size {
    if (@prize_at(:cove(index)) is none) != (index == last) { return false }
  }

  true
}

pub fn Collection.tally(self) -> Text {
  pearls = @prizes.count((_, prize) => prize == :pearl)
  "{@prizes.size.with_noun("beach", "beaches")} solved, {pearls.with_noun("pearl", "pearls")}"
}

// Which walks are kept: those of the named beaches, and of the others that changed last.
import ./places { Place }

const most_others = 30

// These are places' codes, from the one whose walk changed longest ago.
pub data Shelf { kept: List<Text>, dropped: List<Text> }

fn is_named(code: Str) -> Bool { Place.from_code(code) is some(:cove(_)) }

pub proof fn only_named_beaches_are_spared(place: Place) {
  claim is_named(place.code()) == (place is :cove(_))

  places.a_code_leads_back(place)
}

// A walk that the order lacks counts as new, since another tab may have saved it just now.
fn rank(order: [Text], code: Text) -> Int { order.find(code) else order.size }

// Sorts out the `stored` walks after a change to one. `order` is the last shelf's `kept`. It's none
// for a named beach, which takes up no room.
pub fn shelve(order: [Text], stored: [Text], changed: Text) -> Shelf? {
  spec rivals = stored.filter(code => code != changed and not is_named(code))
  claim (result is none) == is_named(changed)
  claim if result is some(shelf) {
    shelf.kept.size == min(rivals.size + 1, 30) and shelf.kept.last() == changed
  }

  claim if result is some(shelf) {
    is_permutation(shelf.dropped + shelf.kept, rivals + [changed])
  }

  // No walk is lost if it's a named beach's, has just changed, or is newer than one that stays.
  claim if result is some(shelf) {
    every lost in shelf.dropped {
      not is_named(lost)
        and lost != changed
        and every code in shelf.kept { code == changed or rank(order, lost) <= rank(order, code) }
    }
  }

  if is_named(changed) { return none }
  others = stored
    .filter(code => code != changed and not is_named(code))
    .sorted_by(code => rank(order, code))
  excess = max(others.size + 1 - most_others, 0)
  Shelf { kept: others[excess..] + [changed], dropped: others[..excess] }
}

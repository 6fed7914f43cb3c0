// The beaches that were last finished in this browser.
import json { Json }
import ./places { Place }

const most_listed = 12

// These are places' codes, from the newest.
pub data Gallery { codes: List<Text> = [] }
pub Gallery is Json

pub fn Gallery.add(edit self, code: Text) {
  spec others = (old @codes).filter(other => other != code)
  claim @codes.first() == code and @codes.count_of(code) == 1
  claim @codes.size == min(others.size + 1, 12) and @codes[1..].is_prefix_of(others)

  @codes.retain(other => other != code)
  @codes.insert(0, code)
  @codes.truncate(most_listed)
}

// This leaves out any code that's been damaged.
pub fn Gallery.places(self) -> List<Place> {
  @codes.filter_map(Place.from_code).filter(place => place is :made(_))
}

// Keeps each beach's walk in the browser. Each has a key of its own, so that neither another tab's
// save nor damage to another walk can touch it. They aren't slots, which would follow other tabs.
import json
import ./attempt { Attempt }
import ./places { Place }
import ./recent { shelve }
import ./text_store
import ./walk { Walk }

const prefix = "sand-labyrinth.walk/"
const order_key = "sand-labyrinth.recent"

// The beach's walk where it stood, or else a fresh start.
pub fn resume(place: Place) -> Attempt {
  puzzle = place.puzzle()
  text = text_store.get(prefix + place.code()) else return Attempt(puzzle)
  if json.try_decode<Walk>(text) is some(saved) and saved.resume(puzzle) is some(attempt) {
    return attempt
  }

  forget(place.code())
  Attempt(puzzle)
}

// A won beach will start afresh, so it has nothing to keep.
pub fn save(place: Place, attempt: Attempt) {
  code = place.code()
  text = if attempt.beach().outcome() == :won { none } else { some(json.encode(Walk.of(attempt))) }
  if text_store.set(prefix + code, text) and text is not none { make_room(code) }
}

fn make_room(changed: Text) {
  order = json.try_decode<List<Text>>(Storage.get(:local, order_key) else "[]") else []
  stored = Storage.keys(:local).filter_map(key => key.strip_prefix(prefix).map(code => Text(code)))
  shelf = shelve(order, stored, changed) else return
  for code in shelf.dropped { forget(code) }
  _ = Storage.set(:local, order_key, json.encode(shelf.kept))
}

fn forget(code: Str) { _ = Storage.set(:local, prefix + code, none) }

// Keeps each beach's walk in the browser. Each has a key of its own, so that neither another tab's
// save nor damage to another walk can touch it. They aren't slots, which would follow other tabs.
import json
import ./attempt { Attempt }
import ./places { Place }
import ./walk { Walk }

const prefix = "sand-labyrinth.walk/"

// A save that the browser refused. It stands in until another tab replaces what was `stored`.
data Unsaved { text: Text?, stored: Text? }

var unsaved = Map<Text, Unsaved>()

// The beach's walk where it stood, or else a fresh start.
pub fn resume(place: Place) -> Attempt {
  puzzle = place.puzzle()
  text = read_text(place.code()) else return Attempt(puzzle)
  if json.try_decode<Walk>(text) is some(saved) and saved.resume(puzzle) is some(attempt) {
    return attempt
  }

  _ = Storage.set(:local, prefix + place.code(), none)
  Attempt(puzzle)
}

// A won beach will start afresh, so it has nothing to keep.
pub fn save(place: Place, attempt: Attempt) {
  if attempt.beach().outcome() == :won { return write_text(place.code(), none) }
  write_text(place.code(), json.encode(Walk.of(attempt)))
}

fn read_text(code: Str) -> Text? {
  stored = Storage.get(:local, prefix + code)
  if @unsaved.get(code) is some(held) and held.stored == stored { held.text } else { stored }
}

fn write_text(code: Str, text: Text?) {
  if Storage.set(:local, prefix + code, text) {
    _ = @unsaved.swap_remove(code)
  } else {
    @unsaved[code] = Unsaved { text, stored: Storage.get(:local, prefix + code) }
  }
}

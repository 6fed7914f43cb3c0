// Keeps the one draft in the browser, where another tab may change it at any time.
import json
import ./draft { Draft }
import ./saved_draft { SavedDraft }
import ./text_store

const draft_key = "sand-labyrinth.draft"

// A damaged draft is dropped.
pub fn load() -> Draft? {
  text = try text_store.get(draft_key)
  found = json.try_decode<SavedDraft>(text)?.resume()
  if found is none { _ = Storage.set(:local, draft_key, none) }
  found
}

pub fn save(draft: Draft) {
  _ = text_store.set(draft_key, json.encode(SavedDraft.of(draft)))
}

pub fn are_saved_alike(a: Draft, b: Draft) -> Bool { SavedDraft.of(a) == SavedDraft.of(b) }

// The saved draft, if another tab has changed or replaced this one. A draft that was finished there
// leaves nothing saved, so there's no newer one, and this tab may go on with it.
pub fn newer_than(shown: Draft) -> Draft? {
  saved = try load()
  if are_saved_alike(saved, shown) { none } else { saved }
}

// This spares a draft that another tab has saved since, which is still to be finished.
pub fn forget(finished: Draft) {
  if load() is some(saved) and are_saved_alike(saved, finished) {
    _ = text_store.set(draft_key, none)
  }
}

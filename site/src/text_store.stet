// Text that's kept in the browser, or in the page for as long as the browser refuses it.

// A save that the browser refused. It stands in until another tab replaces what was `stored`.
data Unsaved { text: Text?, stored: Text? }

var unsaved = Map<Text, Unsaved>()

pub fn get(key: Str) -> Text? {
  stored = Storage.get(:local, key)
  if @unsaved.get(key) is some(held) and held.stored == stored { held.text } else { stored }
}

// Returns false if the browser refused it.
pub fn set(key: Str, text: Text?) -> Bool {
  is_saved = Storage.set(:local, key, text)
  if is_saved {
    _ = @unsaved.swap_remove(key)
  } else {
    @unsaved[key] = Unsaved { text, stored: Storage.get(:local, key) }
  }

  is_saved
}

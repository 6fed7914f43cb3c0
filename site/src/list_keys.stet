// A list keeps the focus after a click or a tap, and would then take the keys that a maker means
// for the beach. So a list keeps its keys only if it was reached by Tab.
import browser
import ./hand
import ./keys

// A closed list would act on these, even as it loses the focus.
const taken_by_lists: List<Text> = [
  "ArrowUp", "ArrowDown", "ArrowLeft", "ArrowRight", "Home", "End", "PageUp", "PageDown", "Enter",
  " ",
]

// Gives the keys back to the beach once a pointer has used one of the lists inside it.
pub view KeysToBeach(children: view()) {
  var is_by_pointer = false

  fn listen_for_tab() {
    document.on_keydown(event => if event.key == "Tab" { @is_by_pointer = false }, capture: true)
  }

  fn give_focus_back() {
    @is_by_pointer = false
    Window.focus("board")
  }

  // No event says that a list has closed unchanged. But the page hears no key until it has.
  fn pass_to_beach(event: KeyEvent) {
    // Shift alone may be the start of Shift+Tab, which has to go back from the list.
    if not @is_by_pointer or event.key == "Shift" { return }
    give_focus_back()
    event.stop_propagation()

    // With Alt, these are the browser's own shortcuts, such as Back and Forward.
    if taken_by_lists.has(event.key) and not event.alt { event.prevent_default() }
    hand.put_down_by_key(event)

    // A list counts as a text field, where the commands would leave most keys alone.
    keys.press(KeyEvent { ..event, in_text_field: false })
  }

  <div
    style.display="contents"
    on.mount={listen_for_tab()}
    on.pointerdown={@is_by_pointer = true}
    on.change={if @is_by_pointer { give_focus_back() }}
    on.keydown={pass_to_beach(event)}
  >
    children()
  </div>
}

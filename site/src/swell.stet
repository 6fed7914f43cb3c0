// Sets a draft's waves. It stands where the tide gauge does.
import browser
import ./hand
import ./keys
import ./layout { Layout, Reach, Stride }
import ./workshop

// A closed list would act on these, even as it loses the focus.
const list_keys: List<Text> = [
  "ArrowUp", "ArrowDown", "ArrowLeft", "ArrowRight", "Home", "End", "PageUp", "PageDown", "Enter",
  " ",
]

pub view Swell(layout: Layout) {
  // A list keeps the focus after a click or a tap, but the keys are its own only after a Tab.
  var is_by_pointer = false

  fn listen_for_tab() {
    document.on_keydown(event => if event.key == "Tab" { @is_by_pointer = false }, capture: true)
  }

  fn give_focus_back() {
    @is_by_pointer = false
    Window.focus("board")
  }

  fn set_waves(stride: Stride, reach: Reach) {
    workshop.change(:waves(stride, reach))
    if @is_by_pointer { give_focus_back() }
  }

  // No event says that a list has closed unchanged. But the page hears no key until it has.
  fn pass_to_beach(event: KeyEvent) {
    if not @is_by_pointer or event.key == "Shift" { return }
    give_focus_back()
    event.stop_propagation()
    if list_keys.has(event.key) and not event.alt { event.prevent_default() }
    if event.key is "Enter" | " " { return hand.put_down() }
    keys.press(KeyEvent { ..event, in_text_field: false })
  }

  <div
    class="gauge"
    on.mount={listen_for_tab()}
    on.pointerdown={@is_by_pointer = true}
    on.keydown={pass_to_beach(event)}
  >
    <label>
      "A wave every"
      <select value={layout.stride} on.change={set_waves(value, layout.reach)}>
        for steps in 2..=5 { <option value={steps}>"{steps} steps"</option> }
      </select>
    </label>
    <label>
      "Carrying"
      <select value={layout.reach} on.change={set_waves(layout.stride, value)}>
        for spots in 1..=6 {
          <option value={spots}>{spots.with_noun("spot", "spots")}</option>
        }
      </select>
    </label>
  </div>
}

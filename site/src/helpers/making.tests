// Helpers that make a beach on the page.
import test_tabs { BrowserTab, css, wait }
import ./playing { choose, click_spot, open_beach, play, press_button }

pub const draft_key = "sand-labyrinth.draft"

pub fn make_from(code: Str) -> BrowserTab {
  tab = open_beach("/?beach={code}")
  choose(tab, "Make a beach")
  wait(600ms)
  tab
}

// Picks a shell or Rock, and clicks a spot with it.
pub fn use_at(tab: BrowserTab, label: Str, column: Int, row: Int) {
  press_button(tab, label)
  click_spot(tab, column, row)
}

// Whether Beaches has this button.
pub fn offers(tab: BrowserTab, label: Str) -> Bool {
  press_button(tab, "Beaches")
  is_offered = tab.is_visible(label)
  press_button(tab, "Close")
  is_offered
}

// Leaves beach 9's draft in Record, with the mussel in its bowl after three steps.
pub fn record_half(tab: BrowserTab) {
  press_button(tab, "Record")
  play(tab, "up left left")
  press_button(tab, "Set the mussel's bowl")
}

// Records `rhys_parcel`'s walk and dishes in beach 9's draft.
pub fn record_rhys(tab: BrowserTab) {
  record_half(tab)
  play(tab, "up left left")
  press_button(tab, "Set the scallop's saucer")
}

pub fn finish(tab: BrowserTab, name: Str) {
  tab.type("Name", name)
  press_button(tab, "Finish")
}

// The names under Your Own Beaches.
pub fn listed(tab: BrowserTab, selector: Str = "") -> List<Text> {
  press_button(tab, "Beaches")
  names = tab.texts(css(".own button{selector}"))
  press_button(tab, "Close")
  names
}

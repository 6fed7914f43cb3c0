// One draft in two tabs.
import json
import test_tabs { BrowserTab, css, wait }
import ./draft { Draft }
import ./helpers/making { draft_key, finish, listed, make_from, record_rhys, use_at }
import ./helpers/playing {
  choose, description, has_raker_at, open_beach, play, point_at_spot, press_button, status, title,
}
import ./helpers/samples { half_made, layout_at }
import ./helpers/walking { walk_on }
import ./saved_draft { SavedDraft }

with test_tabs

const changed_elsewhere = "This draft was changed in another tab."

test "with two tabs, each change to the draft is kept, and neither moves by itself" {
  first = make_from("9")
  second = open_beach(first.address())
  play(first, "up")
  expect has_raker_at(second, 5, 3)
  play(second, "left")
  expect has_raker_at(second, 5, 2)
  play(second, "left down")
  play(first, "up y")
  expect has_raker_at(first, 5, 2)
  first.reload()
  expect has_raker_at(first, 4, 3)
}

test "an old tab shows the newer draft in place of its move, and can then go on with it" {
  set_time_limit(120s)
  first = make_from("9")
  second = open_beach(first.address())
  use_at(first, "Rock", 1, 4)
  use_at(first, "Snail", 1, 1)
  press_button(first, "Record")
  play(first, "up left left")
  match each(0..3) {
    0 => press_button(second, "Record")
    1 => choose(second, "Go on making")
    else => play(second, "left")
  }

  expect status(second) == changed_elsewhere and title(second) == "Record a walk"
  expect has_raker_at(second, 3, 2)
  expect description(second)
    .ends_with("The mussel is at column 4, row 2. The snail is at column 3, row 2.")
  play(second, "up")
  first.reload()
  expect has_raker_at(first, 3, 1)
}

test "a draft that was finished elsewhere goes on, until another replaces it" {
  set_time_limit(120s)
  tab = make_from("9")
  tab.store(:local, draft_key, none)
  choose(tab, "Go on making")
  play(tab, "left")
  expect has_raker_at(tab, 4, 3) and status(tab).starts_with("Walk to rake the sand")
  tab.reload()
  expect has_raker_at(tab, 4, 3)

  // Beach 1 is smaller, and the picture is still rewinding.
  tab.press("z")
  tab.store(:local, draft_key, json.encode(SavedDraft.of(Draft(layout_at(:cove(0))))))
  play(tab, "y")
  expect has_raker_at(tab, 1, 3) and status(tab) == changed_elsewhere
}

test "finishing in one tab spares the draft that another has started since, and its list" {
  set_time_limit(120s)
  first = make_from("9")
  record_rhys(first)
  second = open_beach("/?beach=1")
  choose(second, "Make a beach")
  press_button(second, "Start another")
  press_button(first, "Finish")
  second.reload()
  press_button(second, "Record")
  play(second, "right up right")
  press_button(second, "Set the scallop's bowl")
  finish(second, "Second")
  expect listed(first) == ["Second", "A homemade beach"]
  first.back()
  expect title(first) == "9. Cup and Saucer"
}

test "a drag in an old tab takes no step in the newer draft" {
  set_time_limit(120s)
  tab = make_from("9")
  newer = json.encode(SavedDraft.of(half_made()))
  tab.store(:local, draft_key, newer)
  point_at_spot(tab, 5, 3)
  tab.pointer_down()
  for column in [4, 3] { point_at_spot(tab, column, 3) }
  tab.pointer_up()
  expect status(tab) == changed_elsewhere and tab.stored(:local, draft_key) == newer
}

type Stage = laying_out | recording | naming

// Something that a maker can do to the page.
type Move = keys(Text) | click(Text) | fill(label: Text, text: Text)

fn saved_at(stage: Stage, steps: Str) -> Text {
  var draft = half_made()
  walk_on(edit draft, steps)
  draft.make(:dish(:scallop, :saucer))
  if stage == :recording { draft.wind(:undo) }
  if stage == :laying_out {
    draft.lay_out()
    walk_on(edit draft, steps)
  }

  json.encode(SavedDraft.of(draft))
}

// The buttons are read from the page, so one that's added later is tried too.
fn moves_on(tab: BrowserTab) -> List<Move> {
  var moves = ["up", "right", "z", "y", "r"].map(key => Move.keys(key))
  for row in [".tray", ".buttons"] {
    for place in 1..=tab.count(css("{row} > *")) {
      button = css("{row} > button:nth-child({place}):enabled")
      if tab.count(button) == 1 and tab.name_of(button) != "Finish" { moves.push(:click(button)) }
    }
  }

  for (label, text) in [("A wave every", "5 steps"), ("Carrying", "1 spot"), ("Name", "x")] {
    if tab.is_visible(label) { moves.push(:fill(label, text)) }
  }

  moves
}

// What's picked by a click is then put down, a spot further up.
fn make(tab: BrowserTab, move: Move) {
  match move {
    :keys(keys) => play(tab, keys)
    :click(target) => tab.click(target)
    :fill(label, text) => tab.type(label, text)
  }

  if tab.count(css(".tray [aria-pressed=true]")) > 0 { play(tab, "up enter") }
}

fn open_saved(tab: BrowserTab, saved: Str) {
  tab.store(:local, draft_key, saved)
  tab.visit("/?beach=9&making")
  wait(600ms)
}

// All that shows, with the page's words apart.
fn seen_in(tab: BrowserTab) -> (Text, Text) { (status(tab), tab.screen().replace(status(tab), "")) }

test "a move that a tab would save, and no other, brings an old tab up to date and saves nothing" {
  set_time_limit(120s)
  stage = each(Stage.all)
  own = saved_at(stage, "left up right")

  // It's in the same stage, so that a field has to give up what was just put in it.
  newer = saved_at(stage, "down left up")
  tab = open_beach("/?beach=9")
  open_saved(tab, newer)
  (_, reloaded) = seen_in(tab)
  open_saved(tab, own)
  for move in moves_on(tab) {
    open_saved(tab, own)
    make(tab, move)
    is_saved = tab.stored(:local, draft_key) != own
    expected = if is_saved { (Text(changed_elsewhere), reloaded) } else { seen_in(tab) }

    open_saved(tab, own)
    tab.store(:local, draft_key, newer)
    make(tab, move)
    expect tab.stored(:local, draft_key) == newer
    expect seen_in(tab) == expected
  }
}

test "a tab that had left the draft comes back to the newest, and says nothing of it" {
  set_time_limit(120s)
  first = make_from("9")
  choose(first, "1. First Footprints")
  play(open_beach("/?beach=9&making"), "left")
  choose(first, "Go on making")
  expect has_raker_at(first, 4, 3) and first.address() == "/?beach=1&making"
  expect status(first).starts_with("Walk to rake the sand")
}

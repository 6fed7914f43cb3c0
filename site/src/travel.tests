import test_tabs { BrowserTab, css, open_blank_tab }
import ./helpers/playing {
  choose, description, gauge, open_beach, play, settle, status, tally, title, winning_keys,
}

with test_tabs

fn open_with_prizes(prizes: Str) -> BrowserTab {
  tab = open_beach("/")
  tab.store(:local, "sand-labyrinth.collection", "\{\"prizes\":\{{prizes}\}\}")
  tab.visit("/")
  tab
}

// Wins by doing just what the hints say.
fn follow_hints(tab: BrowserTab, steps: Int) {
  for _ in 0..steps {
    tab.press("h")
    advice =
      status(tab).strip_prefix("There's a way home from here. Step ") else panic("no way home")
    tab.press(advice.replace(".", ""))
  }

  settle(tab)
  expect status(tab) == "Every shell is home!"
}

test "a win is remembered, and the next visit starts at the first unsolved beach" {
  tab = open_beach("/")
  expect tally(tab) == "0 beaches solved, 0 pearls."
  play(tab, "right up right")
  expect title(tab) == "1. First Footprints"
  tab.visit("/")
  expect title(tab) == "2. Second Wave" and tally(tab) == "1 beach solved, 1 pearl."
  tab.click("Beaches")
  expect tab.texts(css("dialog button:has(.pearl)")) == ["1. First Footprints"]
  expect tab.texts(css("dialog [aria-current=true]")) == ["2. Second Wave"]
}

test "a hint costs the pearl even after a restart, but a later visit can earn it" {
  tab = open_beach("/")
  play(tab, "h r right up right")
  expect tally(tab) == "1 beach solved, 0 pearls."
  tab.click("Next beach")
  expect title(tab) == "2. Second Wave"
  tab.back()
  play(tab, "right up right")
  expect tally(tab) == "1 beach solved, 1 pearl."
}

test "leaving in the middle of the winning wave keeps the prize" {
  tab = open_beach("/")
  for key in ["right", "up", "right"] { tab.press(key) }
  choose(tab, "11. Choppy Water")
  settle(tab)
  expect gauge(tab) == "Wave in 2 steps · carries 2 spots"
  expect tally(tab) == "1 beach solved, 1 pearl."
}

test "the daily beach and a wild one have addresses that can be shared" {
  tab = open_beach("/")
  choose(tab, "Today's beach")
  expect tab.address() == "/?beach=2027-03-01"
  choose(tab, "A large wild beach")
  first_sight = description(tab)
  tab.reload()
  expect title(tab) == "A large wild beach" and description(tab) == first_sight
}

test "keys don't move the raker behind a dialog" {
  tab = open_beach("/")
  tab.click("Beaches")
  play(tab, "right escape")
  expect tab.is_disabled("Undo")
}

test "a double click on Next beach neither skips a beach nor takes a hint" {
  tab = open_beach("/")
  play(tab, "right up right")
  tab.double_click("Next beach")
  expect title(tab) == "2. Second Wave" and status(tab).starts_with("A wave carries a shell")
}

test "wins in two tabs are both kept" {
  first = open_beach("/?beach=1")
  second = open_beach("/?beach=9")
  play(first, "right up right")
  play(second, winning_keys)
  expect tally(first) == "2 beaches solved, 2 pearls."
}

test "prizes that were saved earlier are shown on their own beaches" {
  tab = open_with_prizes(`"1":"tick","3":"pearl","2027-03-01":"pearl","small-5":"tick","18":"tick"`)
  expect title(tab) == "2. Second Wave" and tally(tab) == "5 beaches solved, 2 pearls."
  tab.click("Beaches")
  expect tab.texts(css("dialog button:has(.pearl)")) == ["3. Odd Couple", "Today's beach"]
  expect tab.texts(css("dialog button:has([aria-label=solved])"))
    == ["1. First Footprints", "18. Spring Tide"]
}

test "once every named beach is solved, a visit starts at today's" {
  tab = open_with_prizes(List.filled_by(18, i => "\"{i + 1}\":\"tick\"").join(","))
  expect title(tab) == "The beach of 2027-03-01"
}

fn ticks_but_for(unsolved: [Int]) -> Text {
  List
    .filled_by(18, i => i + 1)
    .filter(n => not unsolved.has(n))
    .map(n => "\"{n}\":\"tick\"")
    .join(",")
}

test "the win that solves the last named beach says so, and no later one does" {
  tab = open_with_prizes(ticks_but_for([9]))
  play(tab, winning_keys)
  expect status(tab)
    == "Every shell is home! That's all 18 beaches! You took no hints, so the pearl is yours."
  play(tab, "z y")
  expect status(tab) == "Every shell is home! You took no hints, so the pearl is yours."
  tab.visit("/?beach=1")
  play(tab, "right up right")
  expect status(tab) == "Every shell is home! You took no hints, so the pearl is yours."
}

test "a win with a hint can be the last, but not while another beach is unsolved" {
  tab = open_with_prizes(ticks_but_for([1, 9]))
  play(tab, "h right up right")
  expect status(tab) == "Every shell is home!"
  tab.visit("/?beach=9")
  play(tab, "h {winning_keys}")
  expect status(tab) == "Every shell is home! That's all 18 beaches!"
}

test "high tide earns no prize" {
  tab = open_beach("/")
  play(tab, "up down up")
  expect gauge(tab) == "The tide is in" and tally(tab) == "0 beaches solved, 0 pearls."
}

test "Next beach leads through the last named beach, and on to a wild one" {
  set_time_limit(120s)
  tab = open_beach("/?beach=17")
  follow_hints(tab, 12)
  tab.click("Next beach")
  expect title(tab) == "18. Spring Tide"
  follow_hints(tab, 15)
  tab.click("Next beach")
  expect title(tab) == "A large wild beach"
}

test "each wild beach is a new one, from the chart or by Next beach" {
  set_time_limit(120s)
  tab = open_beach("/")
  var addresses = Set<Text>()
  for _ in 0..2 {
    choose(tab, "A small wild beach")
    _ = addresses.add(tab.address())
    follow_hints(tab, 6)
    tab.click("Next beach")
    _ = addresses.add(tab.address())
  }

  expect addresses.size == 4 and title(tab) == "A small wild beach"
}

// A test's clock starts at 09:00 UTC on March 1.
test "today's beach goes by the player's own date" {
  tab = open_blank_tab()
  tab.set_time_zone("Pacific/Honolulu")
  tab.visit("/")
  choose(tab, "Today's beach")
  expect tab.address() == "/?beach=2027-02-28"
}

test "the address names the beach, even if the visit began without one" {
  expect open_beach(each("/", "/?beach=nowhere")).address() == "/?beach=1"
}

const no_such_beach = "That address names no beach, so here's another."

test "a mistyped link says so, until the player acts" {
  (code, key) = each(("19", "right"), ("large-abc", "up"), ("2027-02-30", "d"), ("", "r"))
  tab = open_beach("/?beach={code}")
  expect title(tab) == "1. First Footprints" and status(tab) == no_such_beach
  play(tab, key)
  expect status(tab).starts_with("Every groove drains")
}

test "a mistyped link opens the first unsolved beach, and its word stays behind there" {
  tab = open_with_prizes(`"1":"tick"`)
  tab.visit("/?beach=19")
  expect title(tab) == "2. Second Wave" and status(tab) == no_such_beach
  choose(tab, "3. Odd Couple")
  expect status(tab).starts_with("Each shell has its own bowl")
  tab.back()
  expect status(tab).starts_with("A wave carries a shell")
}

test "an address that asks for no beach, or for a real one, gets the beach's advice" {
  expect status(open_beach(each("/", "/?from=mail", "/?beach=01"))).starts_with("Every groove")
}

test "a mistyped link says so even if the other beach was left at high tide" {
  tab = open_beach("/")
  play(tab, "up down up")
  tab.visit("/?beach=19")
  expect status(tab) == "High tide. {no_such_beach}"
  play(tab, "z y")
  expect status(tab) == "High tide. The scallop missed its dish."
}

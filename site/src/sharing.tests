import test_tabs { BrowserTab, css, wait }
import ./beach { Beach, Tide }
import ./helpers/looking { expect_picture }
import ./helpers/making { draft_key, finish, listed, make_from, offers, record_rhys }
import ./helpers/playing {
  choose, description, gauge, has_raker_at, open_beach, play, press_button, status, tally, title,
}
import ./helpers/samples { code_of, rhys_name, rhys_parcel }
import ./helpers/sketches { at, sketch }
import ./helpers/walking { walk_from }
import ./parcel { Parcel }
import ./places { Place }
import ./shells { Dish, Shell }

with test_tabs

test "a beach is made, named and sent to a friend, who wins its pearl" {
  set_time_limit(120s)
  tab = make_from("9")
  record_rhys(tab)
  play(tab, "down")
  expect status(tab) == "Every shell has a dish, so the walk is over. Finish, or Undo."
  for key in ["s", "z", "r", "left"] { tab.press_in("Name", key) }
  tab.type("Name", rhys_name)
  tab.reload()
  expect has_raker_at(tab, 1, 1) and tab.value("Name") == rhys_name
  tab.press_in("Name", "enter")
  expect tab.address() == "/?beach={code_of(rhys_parcel())}" and title(tab) == rhys_name
  expect not offers(tab, "Go on making") and tally(tab) == "0 beaches solved, 0 pearls."

  friend = open_beach(tab.address(), browser: "friend")
  shells = [
    Shell { kind: :scallop, spot: at(2, 3), dish: Dish { spot: at(3, 2), shape: :saucer } },
    Shell { kind: :mussel, spot: at(4, 4), dish: Dish { spot: at(4, 2) } },
  ]

  labyrinth = sketch([">>v<#", "^v<^<", "^>vv@", "^#>>^"])
  expect_picture(friend, Beach(labyrinth, shells, Tide { stride: 3, waves: 2, reach: 4 }))
  expect title(friend) == rhys_name and friend.count(css(".wave")) == 2
  play(friend, "up left left down right down")
  expect gauge(friend) == "Solved in 6 steps" and tally(friend) == "1 beach solved, 1 pearl."
  friend.click("Beaches")
  expect friend.count(css("dialog .prize")) == 0 and friend.count(css(".own button")) == 0
  press_button(friend, "Close")
  friend.click("Next beach")
  expect title(friend) == "A medium wild beach"
}

test "a draft is laid out afresh, recorded to its last wave, and finished with no name" {
  set_time_limit(120s)
  tab = make_from("1")
  play(tab, "right right")
  press_button(tab, "Record")
  expect status(tab) == "The scallop is under the raker. Move one of them first."
  play(tab, "up up")
  expect description(tab) == "The raker is at column 3, row 1. The scallop is at column 3, row 3."
  press_button(tab, "Snail")
  play(tab, "down down enter")
  expect status(tab) == "The scallop is there already. Pick a spot with no shell."
  play(tab, "up up left left enter")
  tab.type("A wave every", "5 steps")
  tab.type("Carrying", "6 spots")
  press_button(tab, "Record")
  play(tab, "right down down left left")
  expect description(tab)
    .ends_with("The scallop is at column 2, row 3. The snail is at column 2, row 3.")
  press_button(tab, "Set the scallop's bowl")
  press_button(tab, "Set the snail's bowl")
  expect status(tab) == "The snail is on the scallop's dish, and two dishes can't share a spot."
  play(tab, "left up up right right right")
  expect status(tab).starts_with("That was the last wave, so there are no more steps.")
  expect not tab.is_visible("Finish")
  press_button(tab, "Set the snail's saucer")
  press_button(tab, "Finish")
  expect title(tab) == "A homemade beach" and tab.count(css(".wave")) == 2
  expect description(tab)
    == "The raker is at column 3, row 1. "
      + "The scallop is at column 3, row 3, and its bowl at column 2, row 3. "
      + "The snail is at column 1, row 1, and its saucer at column 3, row 1."
  made = Place.from_code(tab.address().replace("/?beach=", "")) else panic("it names no beach")
  expect made.puzzle().start.labyrinth.outlets[at(3, 3)] == at(3, 2)
}

test "a bowl that catches its shell early brings the last wave forward, and a saucer doesn't" {
  set_time_limit(120s)
  shape = each("bowl", "saucer")
  tab = make_from("1")
  press_button(tab, "Record")
  play(tab, "right up right up left down")
  expect description(tab).ends_with("The scallop is at column 2, row 2.")
  press_button(tab, "Set the scallop's {shape}")
  finish(tab, "a".repeat(31))
  expect status(tab) == "A name can have up to 30 characters, and that one has 31."
  finish(tab, " ")
  if shape == "bowl" {
    expect gauge(tab) == "Last wave in 3 steps · carries 4 spots"
    play(tab, "right up right")
    expect gauge(tab) == "Solved in 3 steps"
  } else {
    expect tab.count(css(".wave")) == 2
    play(tab, "right up right")
    expect description(tab).contains("The scallop is at column 3, row 2,")
  }
}

// homemade.tests tries every cut.
test "an address that's cut short, loops or isn't solved by its walk opens another beach" {
  set_time_limit(120s)
  code = code_of(rhys_parcel())
  var looped = rhys_parcel()
  looped.plan.outlets[at(1, 3)] = at(1, 4)
  astray = Parcel { ..rhys_parcel(), walk: walk_from(at(5, 3), "left down left up up right") }
  tab = open_beach("/?beach={code}")
  for bad in [
    code[..code.size - 1],
    code[..code.size - 4],
    "made-",
    code_of(looped),
    code_of(astray),
  ] {
    tab.visit("/?beach={bad}")
    expect title(tab) == "1. First Footprints"
    expect status(tab) == "That address names no beach, so here's another."
  }
}

test "a made beach has hints, a saved walk and a prize, and is listed once among the last 12" {
  set_time_limit(120s)
  tab = make_from("9")
  record_rhys(tab)
  complete = tab.stored(:local, draft_key)
  finish(tab, rhys_name)
  address = tab.address()
  play(tab, "left down h")
  expect status(tab).starts_with("Back 1 step,") and has_raker_at(tab, 4, 3)
  tab.reload()
  expect has_raker_at(tab, 4, 3)
  play(tab, "z up left left up left left")
  expect status(tab) == "Every shell is home!"
  expect listed(tab, ":has([aria-label=solved])") == [rhys_name]

  // The same draft is put back each time, since making it again would be slow.
  names = List.filled_by(12, n => "Beach {n}")
  for name in [Text(rhys_name)] + names {
    tab.store(:local, draft_key, complete)
    tab.visit("/?beach=9&making")
    tab.type("Name", name)
    tab.click("Finish")
    if name == rhys_name { expect listed(tab) == [rhys_name] }
  }

  expect listed(tab) == names.reversed()
  choose(tab, "Beach 0")
  expect title(tab) == "Beach 0"
  tab.visit(address)
  expect title(tab) == rhys_name and tally(tab) == "1 beach solved, 0 pearls."
}

test "a draft from a made beach has no Copy link, and made the same way it's the same beach" {
  set_time_limit(120s)
  address = "/?beach=made-54-BAMQAwQBAzREAAAxMQAAAUEAABIKQSBob21lbWFkZSBiZWFjaBEJCg"
  tab = open_beach("/?beach=1")
  for _ in 0..2 {
    choose(tab, "Make a beach")
    wait(600ms)
    expect title(tab) == "Lay out a beach" and not tab.is_visible("Copy link")
    press_button(tab, "Record")
    play(tab, "right up right")
    press_button(tab, "Set the scallop's bowl")
    press_button(tab, "Finish")
    expect tab.address() == address and tab.is_visible("Copy link")
  }

  expect listed(tab) == ["A homemade beach"]
}

test "where the browser can't save, a beach can still be made and opened" {
  tab = open_beach("/?beach=9")
  tab.set_storage_full(true)
  choose(tab, "Make a beach")
  wait(600ms)
  record_rhys(tab)
  finish(tab, rhys_name)
  expect tab.address() == "/?beach={code_of(rhys_parcel())}" and title(tab) == rhys_name
  expect listed(tab) == [rhys_name] and not offers(tab, "Go on making")
}

// test/sharing.py has a browser that won't copy.
test "Copy link says that it worked, and leaves a hint showing" {
  tab = open_beach("/?beach=9")
  expect not tab.is_visible("Copy link")
  tab.visit("/?beach={code_of(rhys_parcel())}")
  play(tab, "h")
  press_button(tab, "Copy link")
  expect tab.is_visible("Link copied.") and status(tab).starts_with("There's a way home from here.")
  link = tab.copied() else panic("nothing was copied")
  expect link.starts_with("http") and link.ends_with(tab.address())
}

fn expect_fit(tab: BrowserTab, height: Int) {
  expect not tab.overflows_horizontally(css("html, #sea, .marks, footer, .tray"))
  expect tab.bounding_boxes(css("footer button")).all(box => box.y + box.height <= F64(height))
  expect not tab.bounding_box(css("hgroup h2")).overlaps(tab.bounding_box(css(".gauge")))
}

test "the largest draft, the longest tide and the widest name fit a phone, either way up" {
  set_time_limit(120s)
  (width, height) = each((320, 568), (568, 320), (360, 700))
  tab = make_from("18")
  tab.resize(width, height)
  tab.type("A wave every", "2 steps")
  tab.type("Carrying", "1 spot")
  board = tab.bounding_box(css("#board"))
  for label in ["Take off", "Mussel", "Mussel", "Rock", "Take off", "Rock"] {
    tab.click(label)
    expect tab.bounding_box(css("#board")) == board
  }

  expect_fit(tab, height)
  press_button(tab, "Record")
  expect gauge(tab) == "Wave in 2 steps · carries 1 spot"
  recording_board = tab.bounding_box(css("#board"))
  for _ in 0..6 {
    for key in ["right", "left"] { tab.press(key) }
  }

  play(tab, "right")
  for kind in ["scallop", "mussel", "snail", "auger"] {
    expect_fit(tab, height)
    tab.click("Set the {kind}'s saucer")
    expect tab.bounding_box(css("#board")) == recording_board
  }

  tab.visit("/?beach={code_of(Parcel { ..rhys_parcel(), name: "W".repeat(30) })}")
  expect_fit(tab, height)
}

fn tab_to(tab: BrowserTab, label: Str) {
  for _ in 0..40 {
    if tab.is_focused(label) { return }
    tab.press("tab")
  }

  panic("Tab never reaches {label}")
}

test "a beach can be made and its link copied with the keys alone" {
  set_time_limit(120s)
  tab = open_beach("/?beach=1")
  for (label, keys) in [
    ("Beaches", "enter"),
    ("Make a beach", "enter"),
    ("Scallop", "enter right enter"),
    ("Record", "enter right up right"),
    ("Set the scallop's bowl", "enter"),
  ] {
    tab_to(tab, label)
    play(tab, keys)
  }

  tab.press("tab")
  expect tab.is_focused("Name")
  play(tab, "enter")
  tab_to(tab, "Copy link")
  play(tab, "enter")
  expect title(tab) == "A homemade beach" and tab.is_visible("Link copied.")
  expect description(tab).contains("The scallop is at column 4, row 3,")
}

import ./helpers/samples { half_made, layout_at }
import ./helpers/sketches { at, rows_of }
import ./helpers/walking { walk_on }
import ./labyrinth { Labyrinth }
import ./places { Place }

fn progress(draft: Draft) -> (Int, Int) {
  (draft.beach().steps, draft.beach().shells.count(shell => shell.is_home()))
}

fn progress_after(windings: Str) -> (Int, Int) {
  var draft = half_made()
  walk_on(edit draft, "up")
  for name in windings.words() {
    draft.wind(Winding.from_name(name) else panic("no such winding"))
  }

  progress(draft)
}

test progress_after {
  "redo"                     => (4, 1)
  "undo"                     => (3, 1)
  "undo undo"                => (3, 0)
  "undo undo undo"           => (2, 0)
  "undo undo undo redo redo" => (3, 1)
  "restart"                  => (0, 0)
  "restart redo"             => (1, 0)
  "restart redo undo undo"   => (0, 0)
  "restart restart undo"     => (4, 1)
  "undo restart undo redo"   => (4, 1)
}

test "a new move drops what was undone, and a refused one doesn't" {
  var draft = half_made()
  draft.wind(:undo)
  expect draft.step(at(1, 1)) fails :too_far
  expect draft.can_wind(:redo)
  walk_on(edit draft, "up")
  expect not draft.can_wind(:redo) and progress(draft) == (4, 0)
}

test "Lay out keeps the recording until a step is recorded on another layout" {
  var draft = half_made()
  draft.lay_out()
  expect progress(draft) == (0, 0) and not draft.can_wind(:undo)
  draft.wind(each(Winding.all))
  expect draft.step(at(5, 1)) fails :rock
  draft.change(:put(:mussel, at(4, 4)))
  draft.change(:waves(3, 4))
  draft.record()
  expect progress(draft) == (3, 1)

  draft.lay_out()
  walk_on(edit draft, "left")
  draft.record()
  expect progress(draft) == (0, 0) and not draft.can_wind(:redo)
  walk_on(edit draft, "up")
  draft.lay_out()
  draft.wind(:undo)
  draft.record()
  expect progress(draft) == (0, 0) and draft.beach().labyrinth.raker == at(5, 3)
}

test "a rock is one change, which Undo takes back with the grooves that it turned" {
  var draft = Draft(layout_at(:cove(8)))
  start = draft.layouts.now().plan()
  draft.change(:put_rock(at(3, 3)))
  rocked: List<Text> = [">>v<#", "^v>v<", "^<#v@", "^#>>^"]
  expect rows_of(draft.beach().labyrinth) == rocked
  draft.change(:lift_rock(at(5, 1)))
  draft.wind(:undo)
  expect rows_of(draft.beach().labyrinth) == rocked
  draft.wind(each(Winding.undo, Winding.restart))
  expect draft.layouts.now().plan() == start
  draft.wind(:redo)
  expect rows_of(draft.beach().labyrinth) == rocked
}

test "a rock sets the recording aside until it's undone, unless it's refused" {
  var draft = half_made()
  draft.lay_out()
  expect draft.change(:put_rock(at(1, 3))) fails :cuts_off
  expect draft.change(:lift_rock(at(1, 3))) fails :no_rock
  draft.record()
  expect progress(draft) == (3, 1)
  draft.lay_out()
  draft.change(each(Change.put_rock(at(1, 4)), Change.lift_rock(at(5, 1))))
  draft.record()
  expect progress(draft) == (0, 0) and not draft.can_wind(:redo)

  // None of these is a step, or touches the recording that's set aside.
  draft.wind(each(Winding.all))
  expect draft.make(:dish(:scallop, :bowl)) fails :no_wave
  expect draft.step(at(1, 1)) fails :too_far
  draft.lay_out()
  draft.wind(:undo)
  draft.record()
  expect progress(draft) == (3, 1)
}

test "a draft that can't be recorded stays in Lay out" {
  var draft = Draft(layout_at(:cove(0)))
  walk_on(edit draft, "right right")
  expect draft.record() fails :under_raker(:scallop)
  expect not draft.is_recording
}

// Walks up each of the goal's grooves that leads to the raker, and back down, which cuts it.
fn rake_like(edit draft: Draft, goal: Labyrinth) {
  home = draft.beach().labyrinth.raker
  for spot in goal.ground.sand().filter(spot => goal.outlets[spot] == home) {
    draft.step(spot)
    rake_like(edit draft, goal)
    draft.step(home)
  }
}

test "the beaches whose hints test/hint.py times can be made from beach 18" {
  code = each(
    "made-74-BwYTBAIEDCM0NEAzM0MQIyBCEBMhQRAyIhFAIUFEQBFggepTaVEcU2xvdxIREhoSEwsKAgMEDA",
    "made-74-BwYjBAQEDAMAMDAyIiIwIhEUMBFEQjAxEERAISIiEBFQmchMFl5lU2xvdyIhGRobHB0eJh4dJQ",
  )
  puzzle = (Place.from_code(code) else panic("it names no beach")).puzzle()
  Beach { labyrinth: goal, shells, tide, .. } = puzzle.start
  var draft = Draft(layout_at(:cove(17)))
  draft.name = "Slow"
  for kind in Kind.all { draft.change(:take_off(kind)) }
  for rock in draft.beach().labyrinth.ground.rocks { draft.change(:lift_rock(rock)) }
  for to in goal.stream(draft.beach().labyrinth.raker)[1..] { draft.step(to) }
  for rock in goal.ground.rocks { draft.change(:put_rock(rock)) }
  rake_like(edit draft, goal)
  for shell in shells { draft.change(:put(shell.kind, shell.spot)) }
  draft.change(:waves(tide.stride, tide.reach))
  draft.record()
  for to in puzzle.walk {
    draft.step(to)
    if draft.beach().steps % tide.stride != 0 { continue }
    for i, shell in draft.beach().shells {
      if shells[i].dish is some(dish) and dish.spot == shell.spot and not shell.is_home() {
        draft.make(:dish(shell.kind, dish.shape))
      }
    }
  }

  expect Place.made(draft.finish()).code() == code
}

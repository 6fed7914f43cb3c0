import ./book { Book }
import ./draft { Change }
import ./grid { Direction, Spot, neighbor }
import ./helpers/samples { half_made, layout_at }
import ./helpers/sketches { at, rows_of }
import ./helpers/walking { walk_on }
import ./history { Winding }
import ./places { CoveIndex }
import ./shells { Kind, Shape }

type Deed =
  | walk(List<Direction>)
  | change(Change)
  | rocks(List<Spot>)
  | dishes(Shape)
  | wind(Winding)
  | record
  | lay_out
  | reload

fn reloaded(draft: Draft) -> Draft {
  json.decode<SavedDraft>(json.encode(SavedDraft.of(draft))).resume() else panic("it's dropped")
}

fn act(edit draft: Draft, deed: Deed) {
  match deed {
    :walk(directions) => for direction in directions {
      if neighbor(draft.beach().labyrinth.raker, direction) is some(to) {
        _ = draft.step(to) catch _ {}
      }
    }
    :change(change) => draft.change(change)
    :rocks(spots) => for spot in spots {
      is_sand = draft.beach().labyrinth.ground.is_sand(spot)
      _ = draft.change(if is_sand { :put_rock(spot) } else { :lift_rock(spot) }) catch _ {}
    }
    :dishes(shape) => for kind in Kind.all {
      _ = draft.make(:dish(kind, shape)) catch _ {}
    }
    :wind(winding) => draft.wind(winding)
    :record => draft.record()
    :lay_out => draft.lay_out()
    :reload => draft = reloaded(draft)
  }
}

fn recorded_beaches(draft: Draft) -> List<Book> {
  (draft.kept else return []).history.versions[1..].map(it => Book.of(it.beach))
}

test "any draft comes back as it stood" (index: CoveIndex, deeds: List<Deed>, name: Text) {
  var draft = Draft(layout_at(:cove(index)))
  draft.name = name
  for deed in deeds {
    _ = act(edit draft, deed) catch _ {}
    var back = reloaded(draft)
    expect Book.of(back.beach()) == Book.of(draft.beach())
    expect recorded_beaches(back) == recorded_beaches(draft)
    expect back.is_recording == draft.is_recording and back.name == name

    // A tab tells by this that the saved draft is still its own.
    expect SavedDraft.of(back) == SavedDraft.of(draft)
    back.lay_out()
    back.wind(:restart)
    expect back.layouts.now().plan() == layout_at(:cove(index)).plan()
  }
}

// The layout on show, and then each one that Redo goes through.
fn redone(take draft: Draft) -> List<Plan> {
  draft.lay_out()
  var plans: List<Plan> = [draft.layouts.now().plan()]
  while draft.can_wind(:redo) {
    draft.wind(:redo)
    plans.push(draft.layouts.now().plan())
  }

  plans
}

test "after a reload, Redo ends at the same layout as before, and passes no new one" (
  index: CoveIndex,
  deeds: List<Deed>,
) {
  var draft = Draft(layout_at(:cove(index)))
  for deed in deeds {
    _ = act(edit draft, deed) catch _ {}
    (before, after) = (redone(draft), redone(reloaded(draft)))
    expect after.last() == before.last() and after.all(plan => before.has(plan))
  }
}

// What Record shows on the layout as it is now, and then what Redo makes of that.
fn in_record(take draft: Draft) -> List<Book> {
  draft.record() catch _ { return [] }
  var books: List<Book> = [Book.of(draft.beach())]
  while draft.can_wind(:redo) {
    draft.wind(:redo)
    books.push(Book.of(draft.beach()))
  }

  books
}

fn can_wind_to(take draft: Draft, plan: Plan) -> Bool {
  draft.lay_out()
  draft.wind(:restart)
  redone(draft).has(plan)
}

// There are few of these, so that the same layout often comes round again.
type Slip = step(Direction) | carry(Bool) | dish | wind(Winding) | other_stage | reload

fn Slip.deed(self, draft: Draft) -> Deed {
  match self {
    :step(direction) => :walk([direction])
    :carry(is_far) => :change(:waves(3, if is_far { 4 } else { 3 }))
    :dish => :dishes(:saucer)
    :wind(winding) => :wind(winding)
    :other_stage => if draft.is_recording { :lay_out } else { :record }
    :reload => :reload
  }
}

test "Record shows the latest recording on its own layout, and no steps on any other" (
  slips: List<Slip>,
) {
  var draft = Draft(layout_at(:cove(8)))
  draft.change(:put_rock(at(1, 4)))
  draft.record()
  walk_on(edit draft, "up left left")
  var made_on = draft.layouts.now().plan(), latest = in_record(draft)
  draft.lay_out()
  for slip in slips {
    (was_in_reach, steps) = (can_wind_to(draft, made_on), draft.beach().steps)
    _ = act(edit draft, slip.deed(draft)) catch _ {}
    layout = draft.layouts.now()
    is_new_step = slip is :step(_) and draft.beach().steps > steps
    is_revised = slip is :dish | :wind(_) and draft.is_recording and layout.plan() == made_on
    if is_new_step or is_revised { (made_on, latest) = (layout.plan(), in_record(draft)) }
    if layout.plan() == made_on {
      expect in_record(draft) == latest
    } else if layout.flaw() is none {
      expect in_record(draft) == [Book.of(layout.beach())]
    }

    // Only a new change can put the recording's layout beyond Undo and Redo.
    if slip is not :step(_) | :carry(_) { expect can_wind_to(draft, made_on) == was_in_reach }
  }
}

const saved_before_rocks = """
  \{"origin":\{"columns":5, "rows":4, "raker":20, "outlets":[1, 2, 10, 2, null, null, null, null, 0,
  17, 9, 3, 11, null, null, null, 8, 18, 26, 27, null, null, null, null, 16, null, 27, 28, 20,
  null, null, null, null, null, null, null, null, null, null, null, null, null, null, null, null,
  null, null, null, null, null, null, null, null, null, null, null, null, null, null, null, null,
  null, null, null], "pieces":[\{"kind":"scallop", "spot":17}, \{"kind":"mussel", "spot":27}],
  "stride":3, "reach":4}, "layout":\{"columns":5, "rows":4, "raker":20, "outlets":[1, 2, 10, 2,
  null, null, null, null, 0, 17, 9, 3, 11, null, null, null, 8, 18, 26, 27, null, null, null,
  null, 16, null, 27, 28, 20, null, null, null, null, null, null, null, null, null, null, null,
  null, null, null, null, null, null, null, null, null, null, null, null, null, null, null, null,
  null, null, null, null, null, null, null, null], "pieces":[\{"kind":"scallop", "spot":17},
  \{"kind":"mussel", "spot":27}, \{"kind":"snail", "spot":24}], "stride":3, "reach":4},
  "moves":[\{"step":12}], "made":1, "is_recording":true, "name":""}
  """

test "a draft that was saved before rocks could change opens as it did" {
  var draft = json.decode<SavedDraft>(saved_before_rocks).resume() else panic("it's dropped")
  expect draft.is_recording and draft.beach().steps == 1
  expect rows_of(draft.beach().labyrinth) == [">>v<#", "^v<^@", "^>vv^", "^#>>^"]
  expect draft.beach().shells.map(it => it.spot) == [at(2, 3), at(4, 4), at(1, 4)]
  draft.lay_out()
  draft.wind(:undo)
  expect draft.layouts.now().plan() == layout_at(:cove(8)).plan()
}

test "a saved layout may have other rocks than its origin, but not another size" {
  var saved = SavedDraft.of(Draft(layout_at(:cove(0))))
  for row in 1..=3 { saved.layout.outlets[at(4, row)] = none }
  expect saved.resume()?.beach().labyrinth.ground.rocks == [at(4, 1), at(4, 2), at(4, 3)]
  if each(false, true) { saved.layout.columns = 3 } else { saved.layout.rows = 4 }
  expect Layout.of(saved.layout) is not none and saved.resume() is none
}

test "a draft that breaks a rule anywhere is dropped whole" {
  var saved = SavedDraft { ..SavedDraft.of(half_made()), made: 1, is_recording: each(false, true) }
  expect saved.resume() is not none
  match each(0..14) {
    0 => saved.made = 5
    1 => saved.made = -1
    2 => saved.moves.swap(2, 3)
    3 => saved.moves.push(:step(at(1, 1)))
    4 => saved.layout.outlets[at(1, 3)] = at(1, 4)
    5 => saved.layout.outlets[at(1, 3)] = none  // A groove runs into this rock.
    6 => saved.layout.pieces[0].spot = at(5, 3)
    7 => saved.layout.reach = 7
    8 => saved.origin.pieces[0].kind = :mussel
    9 => saved.undone = [Plan { ..saved.layout, reach: 7 }]
    10 => saved.undone = [layout_at(:cove(0)).plan()]
    11 => saved.earlier = [Plan { ..saved.layout, reach: 7 }]
    12 => saved.set_aside = SavedRecording { layout: saved.origin, moves: [], made: 0 }
    else => saved.origin = layout_at(:cove(0)).plan()
  }

  expect saved.resume() is none
}

test "a draft is dropped whole if its recording for another layout breaks a rule" {
  var draft = half_made()
  draft.change(:waves(2, 2))
  var saved = SavedDraft.of(draft)
  expect saved.moves.is_empty() and saved.resume() is not none
  edit aside = saved.set_aside else panic("it wasn't saved")
  match each(0..4) {
    0 => aside.made = 5
    1 => aside.moves.swap(2, 3)
    2 => aside.layout.reach = 7
    else => aside = SavedRecording {
      layout: layout_at(:cove(0)).plan(),
      moves: [:step(at(2, 3))],
      made: 1,
    }
  }

  expect saved.resume() is none
}

test "a set-aside recording that has no moves counts as none, unless it's damaged" {
  saved = SavedDraft.of(Draft(layout_at(:cove(8))))
  blank = SavedRecording { layout: Plan { ..saved.layout, reach: 2 }, moves: [], made: 0 }
  expect SavedDraft { ..saved, set_aside: blank }.resume().map(SavedDraft.of) == saved
  for damaged in [
    SavedRecording { ..blank, made: 1 },
    SavedRecording { ..blank, layout: Plan { ..saved.layout, reach: 7 } },
    SavedRecording { ..blank, layout: layout_at(:cove(0)).plan() },
  ] {
    expect SavedDraft { ..saved, set_aside: damaged }.resume() is none
  }
}

import random
import ./book { Book }
import ./helpers/samples { choose_for_rock, layout_at }
import ./helpers/sketches { at, rows_of }
import ./places { Breadth, CoveIndex, Place }

fn expect_same_start(place: Place) {
  (start, layout) = (place.puzzle().start, layout_at(place))
  expect rows_of(layout.labyrinth) == rows_of(start.labyrinth)
  expect layout.labyrinth.ground.rocks == start.labyrinth.ground.rocks.sorted()
  expect layout.beach().shells == start.shells.map(shell => Shell { ..shell, dish: none })
  expect (layout.stride, layout.reach) == (start.tide.stride, start.tide.reach)
}

test "a draft can start from any named beach" { expect_same_start(:cove(each(0..18))) }

test "a draft can start from any wild beach" (breadth: Breadth, seed: Size) {
  expect_same_start(:wild(breadth, seed))
}

test "the raker rakes for as long as it likes, and no shell moves" {
  var layout = layout_at(:cove(0))
  for _ in 0..100 {
    layout.step(at(2, 3))
    layout.step(at(3, 3))
  }

  expect rows_of(layout.labyrinth) == ["v<<<", "v^v^", ">>@^"]
  expect layout.flaw() == Refusal.under_raker(:scallop)
  expect layout.step(at(1, 1)) fails :too_far
  expect layout.step(at(3, 4)) fails :edge
}

// Beach 9 is drawn in helpers/playing.tests.
test "a shell goes on any sand that has no other, and can be taken off" {
  var layout = layout_at(:cove(8))
  expect layout.put(:snail, at(4, 4)) fails :on_shell(:mussel)
  expect layout.put(:snail, at(5, 1)) fails :rock
  expect layout.put(:snail, at(6, 1)) fails :edge
  expect layout.take_off(:snail) fails :not_laid(:snail)
  layout.put(:auger, at(1, 1))
  layout.put(:mussel, at(4, 4))
  layout.put(:scallop, at(2, 1))
  layout.put(:snail, at(2, 3))
  expect layout.pieces.map(it => it.spot) == [at(2, 1), at(4, 4), at(2, 3), at(1, 1)]
  expect layout.flaw() is none
  for kind in Kind.all { layout.take_off(kind) }
  expect layout.flaw() == Refusal.no_shells
}

test "a rock is refused on a shell, the raker or a rock, or where it would cut sand off" {
  var layout = layout_at(:cove(8))
  expect layout.put_rock(at(4, 4)) fails :on_shell(:mussel)
  expect layout.put_rock(at(5, 3)) fails :on_raker
  expect layout.put_rock(at(5, 1)) fails :rock
  expect layout.put_rock(at(6, 1)) fails :edge
  expect layout.put_rock(at(1, 3)) fails :cuts_off
  expect layout.lift_rock(each(at(1, 1), at(5, 3), at(6, 1))) fails :no_rock
  layout.put_rock(at(1, 4))
  layout.put_rock(at(1, 3))
  expect layout.lift_rock(at(1, 4)) fails :walled_in
  expect rows_of(layout.labyrinth) == [">>v<#", "^v<^<", "#>vv@", "##>>^"]
}

test "every spot but the raker's can be a rock, and then sand again" {
  var layout = layout_at(:cove(17))
  for kind in Kind.all { layout.take_off(kind) }
  for _ in 0..42 {
    for spot in layout.labyrinth.ground.sand() {
      _ = layout.put_rock(spot) catch _ {}
    }
  }

  expect layout.labyrinth.ground.sand() == [layout.labyrinth.raker]
  expect Layout.of(layout.plan()) is not none
  for _ in 0..42 {
    for spot in copy layout.labyrinth.ground.rocks {
      _ = layout.lift_rock(spot) catch _ {}
    }
  }

  expect layout.labyrinth.ground.sand().size == 42 and Layout.of(layout.plan()) is not none
}

test "rocks come and go as the book says, among steps" (index: CoveIndex, seed: Int) {
  var rng = random.new(seed), layout = layout_at(:cove(index))
  var book = Book.of(layout.beach())
  (columns, rows) = (layout.labyrinth.ground.columns, layout.labyrinth.ground.rows)
  for _ in 0..60 {
    spot = at(1 + rng.below(columns), 1 + rng.below(rows))
    if layout.labyrinth.can_step(spot) and rng.chance(0.5) {
      layout.step(spot)
      book = Book.of(layout.beach())
    }

    expect choose_for_rock(edit layout, spot) == book.choose_for_rock(spot)
    expect Book.of(layout.beach()) == book
    expect layout.labyrinth.ground.rocks.sorted() == layout.plan().ground().rocks
  }
}

fn steps_to_record(stride: Stride) -> Int {
  var layout = layout_at(:cove(0))
  layout.set_waves(stride, 1)
  layout.beach().tide.steps()
}

test steps_to_record {
  2 => 12
  3 => 12
  4 => 12
  5 => 10
}

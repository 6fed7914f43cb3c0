import ./places { Breadth, CoveIndex, Place }
import ./sketches { at, rows_of }

pub fn layout_at(place: Place) -> Layout {
  Layout.of(Plan.of(place.puzzle().start)) else panic("no draft can start here")
}

fn expect_same_start(place: Place) {
  (start, layout) = (place.puzzle().start, layout_at(place))
  expect rows_of(layout.labyrinth) == rows_of(start.labyrinth)
  expect layout.labyrinth.ground.rocks == start.labyrinth.ground.rocks.sorted()
  expect layout.beach().shells == start.shells.map(shell => Shell { ..shell, dish: none })
  expect (layout.stride, layout.reach) == (start.tide.stride, start.tide.reach)
}

test "a draft can start from any named beach" { expect_same_start(:cove(each(0..18))) }

test "or from any wild one" (breadth: Breadth, seed: Size) {
  expect_same_start(:wild(breadth, seed))
}

test "the raker rakes for as long as it likes, and no shell moves" {
  var layout = layout_at(:cove(0))
  for _ in 0..100 {
    layout.step(at(1, 2))
    layout.step(at(2, 2))
  }

  expect rows_of(layout.labyrinth) == ["v<<<", "v^v^", ">>@^"]
  expect layout.flaw() == Refusal.under_raker(:scallop)
  expect layout.step(at(0, 0)) fails :too_far
  expect layout.step(at(2, 3)) fails :edge
}

// Beach 9 is drawn in playing.tests.
test "a shell goes on any sand that has no other, and can be taken off" {
  var layout = layout_at(:cove(8))
  expect layout.put(:snail, at(3, 3)) fails :on_shell(:mussel)
  expect layout.put(:snail, at(4, 0)) fails :rock
  expect layout.put(:snail, at(5, 0)) fails :edge
  expect layout.take_off(:snail) fails :not_laid(:snail)
  layout.put(:auger, at(0, 0))
  layout.put(:mussel, at(3, 3))
  layout.put(:scallop, at(1, 0))
  layout.put(:snail, at(1, 2))
  expect layout.pieces.map(it => it.spot) == [at(1, 0), at(3, 3), at(1, 2), at(0, 0)]
  expect layout.flaw() is none
  for kind in Kind.all { layout.take_off(kind) }
  expect layout.flaw() == Refusal.no_shells
}

fn steps_to_record(stride: Stride) -> Int {
  var layout = layout_at(:cove(0))
  layout.set_waves(stride, 1)
  layout.beach().tide.steps()
}

test steps_to_record {
  2 => 12
  3 => 12
  4 => 12
  5 => 10
}

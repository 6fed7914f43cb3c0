import test_tabs
import ./looking { expect_grooves, open_beach }
import ./places { Place }

with test_tabs

test "the canvas shows the beach's grooves and no others" {
  expect_grooves(open_beach("/"), Place.cove(0).puzzle().start.labyrinth)
}

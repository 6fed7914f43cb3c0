import test_tabs
import ./looking { expect_picture, open_beach }
import ./places { Place }

with test_tabs

test "the canvas shows the grooves, the raker, the shells and their dishes" {
  expect_picture(open_beach("/"), Place.cove(0).puzzle().start)
}

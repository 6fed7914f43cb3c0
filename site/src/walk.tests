import ./book { Book }
import ./grid { Direction, neighbor }
import ./helpers/sketches { at }
import ./hints { take_hint }
import ./history { Winding }
import ./places { Place }

type Move = step(Direction) | wind(Winding) | follow_hint

test "any play comes back as it stood, unless it's won" (seed: u8, moves: List<Move>) {
  puzzle = Place.wild(:small, seed).puzzle()
  var attempt = Attempt(puzzle), is_hinted = false
  for move in moves {
    match move {
      :step(direction) => step_toward(edit attempt, direction)
      :wind(winding) => attempt.wind(winding)
      :follow_hint => if attempt.beach().outcome() != :won {
        direction = take_hint(edit attempt)
        step_toward(edit attempt, direction)
        is_hinted = true
      }
    }

    resumed = json.decode<Walk>(json.encode(Walk.of(attempt))).resume(puzzle)
    expect (resumed is none) == Book.of(attempt.beach()).is_won()
    back = resumed else continue
    expect back.beaches().map(Book.of) == attempt.beaches().map(Book.of)
      and back.steps() == attempt.steps()
    expect back.is_hinted == is_hinted and back.history.can_wind(:undo) == (attempt.steps() > 0)
  }
}

fn step_toward(edit attempt: Attempt, direction: Direction) {
  if neighbor(attempt.beach().labyrinth.raker, direction) is some(to) { _ = attempt.step(to) }
}

// Beach 9 is drawn in helpers/playing.tests.
fn resumes(spots: List<Spot>, steps: Int) -> Bool {
  Walk { spots, steps, is_hinted: false }.resume(Place.cove(8).puzzle()) is not none
}

const to_a_win: List<Spot> = [at(4, 3), at(4, 4), at(3, 4), at(3, 3), at(3, 2), at(4, 2)]
const to_high_tide: List<Spot> = [at(5, 2), at(5, 3), at(5, 2), at(5, 3), at(5, 2), at(5, 3)]

test "a walk is dropped whole if any step jumps, stands still, leaves the sand or is too late" {
  bad_walks: List<List<Spot>> = [
    [at(4, 3), at(2, 3)],
    [at(4, 3), at(4, 3)],
    [at(5, 2), at(5, 1)],
    [at(5, 2), at(6, 2)],
    to_high_tide + [at(5, 2)],
    to_a_win + [at(4, 3)],
  ]

  for spots in bad_walks {
    expect not resumes(spots, 1) and not resumes(spots, spots.size)
  }
}

test resumes {
  to_high_tide, 6  => true
  to_high_tide, 7  => false
  to_high_tide, -1 => false
  to_a_win, 5      => true
  to_a_win, 6      => false
}

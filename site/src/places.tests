import ./beach { Beach, Few }
import ./book { is_solved_by_the_book }
import ./coast
import ./solver

expect coves.size == coast.stretches.size * coast.coves_per_stretch

test "every named beach is won by its walk, and can't be won with a wave to spare" {
  puzzle = Place.cove(each(0..coves.size)).puzzle()
  start = puzzle.start
  expect start.is_won_by(puzzle.walk) and is_solved_by_the_book(puzzle)
  waves = Few.of(start.tide.waves - 1) else return
  hurried = Beach(start.labyrinth, start.shells, Tide { ..start.tide, waves })
  expect solver.solve(hurried, 1_000_000) == :hopeless
}

test "any seed makes a wild beach, which its code leads back to" (breadth: Breadth, seed: Size) {
  place = Place.wild(breadth, seed)
  expect place.puzzle().start.shells.size == Int(breadth) + 2
  expect is_solved_by_the_book(place.puzzle())
  expect Place.from_code(place.code()) == place
}

test "any day has a beach, which its code leads back to" (day: Date) {
  place = Place.daily(day)
  expect is_solved_by_the_book(place.puzzle())
  expect Place.from_code(place.code()) == place
}

test "each day has its own beach" {
  today = Place.from_code("2027-03-01") else panic("it's a date")
  tomorrow = Place.from_code("2027-03-02") else panic("it's a date")
  expect today.code() == "2027-03-01" and today.puzzle().walk != tomorrow.puzzle().walk
}

expect Place.from_code("18") == Place.cove(17)

expect Place.from_code(each("", "0", "19", "-1", "small", "small--1", "huge-1", "2027-02-30"))
  is none

fn code_after(code: Str) -> Text? { (try Place.from_code(code)).next(77).code() }

test code_after {
  "1"          => "2"
  "17"         => "18"
  "18"         => "large-77"
  "2027-03-01" => "medium-77"
  "small-5"    => "small-77"
  "large-5"    => "large-77"
}

import random
import ./beach { Tide }
import ./book { Book, is_solved_by_the_book }
import ./grid { Direction, neighbor }
import ./helpers/samples { choose_for_rock, code_of, layout_at, rhys_name, rhys_parcel }
import ./helpers/sketches { at, rows_of }
import ./helpers/walking { walk_on }
import ./places { Place }
import ./shells { Dish }

fn recorded(index: Int, directions: Str) -> Recording {
  var recording = Recording(layout_at(:cove(index)))
  walk_on(edit recording, directions)
  recording
}

test "dishes go where the waves left the shells, and then the beach can be finished" {
  var recording = recorded(8, "up left left")
  recording.make(:dish(:mussel, :bowl))
  expect recording.make(:dish(:mussel, :saucer)) fails :has_dish(:mussel)
  expect recording.make(:dish(:snail, :saucer)) fails :not_laid(:snail)
  expect recording.finish("") fails :lacks_dishes
  walk_on(edit recording, "up left left")
  recording.make(:dish(:scallop, :saucer))
  expect walk_on(edit recording, "down") fails :all_home
  expect Place.made(recording.finish(rhys_name)).code() == code_of(rhys_parcel())
}

test "a bowl that catches its shell sooner ends the beach sooner, and a saucer doesn't" {
  (shape, waves) = each((Shape.bowl, 1), (Shape.saucer, 2))
  var recording = recorded(0, "right up right up left down")
  recording.make(:dish(:scallop, shape))
  puzzle = recording.finish("").puzzle()
  expect puzzle.start.tide.waves == waves and puzzle.walk.size == 3 * waves
  expect puzzle.start.shells[0].dish == Dish { spot: at(2, 2), shape }
}

test "a dish is refused before a wave, after another step, or where its shell started" {
  var recording = recorded(0, each("", "right up", "right up right right"))
  expect recording.make(:dish(:scallop, :bowl)) fails :no_wave
  recording = recorded(0, "right up right right down left")
  expect recording.make(:dish(:scallop, :bowl)) fails :at_start(:scallop)
}

test "a name is kept as it was typed, unless it's blank or too long" {
  var recording = recorded(0, "right up right")
  recording.make(:dish(:scallop, :bowl))
  expect recording.finish(" Two  spaces ").parcel.name == " Two  spaces "
  expect recording.finish(each("", " \u{3000}")).parcel.name == "A homemade beach"
  expect recording.finish("🐚".repeat(30)).parcel.name == "🐚".repeat(30)
  expect recording.finish("a".repeat(31)) fails :long_name(31)
}

fn random_layout(edit rng: random.Rng) -> Layout {
  var layout = layout_at(:cove(rng.below(18)))
  (columns, rows) = layout.size()
  for _ in 0..rng.below(8) {
    _ = choose_for_rock(edit layout, at(1 + rng.below(columns), 1 + rng.below(rows)))
  }

  ground = copy layout.labyrinth.ground
  for _ in 0..rng.below(20) {
    layout.step(rng.sample(ground.sand_around(layout.labyrinth.raker), 1)[0])
  }

  for kind in Kind.all {
    if layout.spot_of(kind) is not none { layout.take_off(kind) }
  }

  spots = rng.sample(ground.sand().filter(spot => spot != layout.labyrinth.raker), 4)
  for i, kind in rng.sample(Kind.all, rng.between(1, 4)) { layout.put(kind, spots[i]) }
  layout.set_waves(rng.between(2, 5), rng.between(1, 6))
  layout
}

fn is_allowed(edit recording: Recording, move: Move) -> Bool {
  _ = recording.make(move) catch _ { return false }
  true
}

// README.md's rule for when a dish can be set, with none of the game's own rules.
fn set_dish_by_the_book(edit book: Book, start: Book, index: Int, shape: Shape) -> Bool {
  spot = book.shells[index].spot
  if book.steps == 0 or book.steps % book.tide.stride != 0 { return false }
  if book.shells[index].dish is not none or spot == start.shells[index].spot { return false }
  if book.shells.any(other => other.dish?.spot == spot) { return false }
  book.shells[index].dish = Dish { spot, shape }
  true
}

test "any recording goes as the book says, and its address opens just what was made" (seed: Int) {
  var rng = random.new(seed)
  layout = random_layout(edit rng)
  var recording = Recording(layout), book = Book.of(layout.beach()), walk = List<Spot>()
  var start = copy book
  for _ in 0..300 {
    if rng.chance(0.6) {
      (index, shape) = (rng.below(book.shells.size), Shape.all[rng.below(2)])
      expect is_allowed(edit recording, :dish(book.shells[index].kind, shape))
        == set_dish_by_the_book(edit book, start, index, shape)
    } else {
      to = neighbor(book.raker, Direction.all[rng.below(4)]) else continue
      expect is_allowed(edit recording, :step(to)) == book.step(to)
      if book.steps > walk.size { walk.push(to) }
    }

    expect Book.of(recording.beach) == book
  }

  if not book.is_won() {
    expect recording.finish("") fails :lacks_dishes
    return
  }

  for i, shell in book.shells { start.shells[i].dish = shell.dish }
  var replay = copy start
  for to in walk { _ = replay.step(to) }
  start.tide = Tide { ..start.tide, waves: replay.steps / layout.stride }

  code = Place.made(recording.finish("")).code()
  puzzle = (Place.from_code(code) else panic("it names no beach")).puzzle()
  expect Book.of(puzzle.start) == start and puzzle.walk == walk[..replay.steps]
  expect rows_of(puzzle.start.labyrinth) == rows_of(layout.labyrinth)
  expect puzzle.start.labyrinth.ground.rocks == layout.labyrinth.ground.rocks.sorted()
  expect is_solved_by_the_book(puzzle)
  expect code.size <= 100
    and code.bytes.all(it => it is 'a'..='z' | 'A'..='Z' | '0'..='9' | '-' | '_')
}

// Lets a test draw a labyrinth as rows of text. An arrow (^ > v <) is a groove, @ is the raker and
// # is a rock.
import ../grid { Direction, Ground, Spot, neighbor, spot_at, spot_count }
import ../labyrinth { Labyrinth }

const arrows = "^>v<"

// Columns and rows count from 1 at the top left, in every test, as they do in the page's words.
pub fn at(column: Int, row: Int) -> Spot { spot_at(column - 1, row - 1) else panic("off the grid") }

pub fn try_sketch(rows: [Str]) -> Labyrinth? {
  var ground = Ground { columns: rows[0].size, rows: rows.size }
  var outlets = List<Spot?>.filled(spot_count, none), raker = at(1, 1)
  for row, marks in rows {
    for column, mark in marks.bytes {
      spot = at(column + 1, row + 1)
      if mark == '@' { raker = spot }
      if mark == '#' { ground.rocks.push(spot) }
      if arrows.bytes.find(mark) is some(i) { outlets[spot] = neighbor(spot, Direction.all[i]) }
    }
  }

  Labyrinth.of(ground, raker, outlets)
}

pub fn sketch(rows: [Str]) -> Labyrinth { try_sketch(rows) else panic("not a labyrinth") }

// The rows that `sketch` would make this labyrinth from.
pub fn rows_of(labyrinth: Labyrinth) -> List<Text> {
  List.filled_by(labyrinth.ground.rows, row => {
    List
      .filled_by(labyrinth.ground.columns, column => mark_at(labyrinth, at(column + 1, row + 1)))
      .join("")
  })
}

fn mark_at(labyrinth: Labyrinth, spot: Spot) -> Text {
  if spot == labyrinth.raker { return "@" }
  next = labyrinth.outlets[spot] else return "#"
  index = Direction.all.find_where(it => neighbor(spot, it) == next) else panic("not a neighbor")
  "{Char(arrows[index])}"
}

// The spots of a beach, and which of them are neighbors.

// Spots are numbered row by row on a square of this side, and a beach fills its top left corner.
pub const side = 8
pub const spot_count = side * side

pub type Spot = Int where 0 <= it < spot_count
pub type Extent = Int where 1 <= it <= side

// The sea is up, beyond row 0.
pub table Direction | across: Int | along: Int {
  up                | 0           | -1
  right             | 1           | 0
  down              | 0           | 1
  left              | -1          | 0
}

pub fn column_of(spot: Spot) -> Int { spot % side }
pub fn row_of(spot: Spot) -> Int { spot / side }

pub fn spot_at(column: Int, row: Int) -> Spot? {
  claim (result is not none) == (0 <= column < side and 0 <= row < side)
  claim if result is some(spot) { column_of(spot) == column and row_of(spot) == row }

  if 0 <= column < side and 0 <= row < side { row * side + column } else { none }
}

// The fewest steps from one spot to another, if no rock is in the way.
pub fn distance(a: Spot, b: Spot) -> Int {
  // One step is never diagonal, and never goes from the end of a row to the start of the next.
  claim (result == 1) == ((a - b).abs() == side or ((a - b).abs() == 1 and max(a, b) % side != 0))

  (column_of(a) - column_of(b)).abs() + (row_of(a) - row_of(b)).abs()
}

pub fn neighbor(spot: Spot, direction: Direction) -> Spot? {
  claim if result is some(other) { distance(spot, other) == 1 }
  claim result == match direction {
    :up => spot_at(column_of(spot), row_of(spot) - 1)
    :down => spot_at(column_of(spot), row_of(spot) + 1)
    :left => spot_at(column_of(spot) - 1, row_of(spot))
    :right => spot_at(column_of(spot) + 1, row_of(spot))
  }

  spot_at(column_of(spot) + direction.across, row_of(spot) + direction.along)
}

pub fn direction_between(from: Spot, to: Spot) -> Direction {
  proved require distance(from, to) == 1
  claim neighbor(from, result) == to
  claim never panics

  Direction.all.first_where(it => neighbor(from, it) == to) else panic("they aren't neighbors")
}

// The part of a beach that no step or wave changes.
pub data Ground { columns: Extent, rows: Extent, rocks: List<Spot> = [] }

pub fn Ground.is_sand(self, spot: Spot) -> Bool {
  claim result
    == (spot % side < @columns and spot < @rows * side and every rock in @rocks { rock != spot })

  column_of(spot) < @columns and row_of(spot) < @rows and not @rocks.has(spot)
}

pub fn Ground.is_rock(self, spot: Spot) -> Bool {
  claim result == (spot % side < @columns and spot < @rows * side and not @is_sand(spot))

  column_of(spot) < @columns and row_of(spot) < @rows and @rocks.has(spot)
}

// Whether it's the same as `before`, except that this spot has turned from sand to rock, or back.
pub spec fn Ground.differs_only_at(self, before: Ground, changed: Spot) -> Bool {
  @columns == before.columns and @rows == before.rows and every spot in 0..spot_count {
    (@is_sand(spot) != before.is_sand(spot)) == (spot == changed)
  }
}

pub fn Ground.sand(self) -> List<Spot> {
  claim every spot in 0..spot_count { result.has(spot) == @is_sand(spot) }

  var spots = List<Spot>()
  for spot in 0..spot_count {
    if @is_sand(spot) { spots.push(spot) }
  }

  spots
}

pub spec fn Ground.first_sand_beside(self, spot: Spot) -> Spot? {
  if neighbor(spot, :up) is some(above) and @is_sand(above) { return above }
  if neighbor(spot, :right) is some(right) and @is_sand(right) { return right }
  if neighbor(spot, :down) is some(below) and @is_sand(below) { return below }
  if neighbor(spot, :left) is some(left) and @is_sand(left) { return left }
  none
}

// They're in the order up, right, down, left.
pub fn Ground.sand_around(self, spot: Spot) -> List<Spot> {
  claim every other in 0..spot_count {
    result.has(other) == (@is_sand(other) and distance(spot, other) == 1)
  }

  claim result.first() == @first_sand_beside(spot)

  Direction.all.filter_map(direction => neighbor(spot, direction)).filter(other => @is_sand(other))
}

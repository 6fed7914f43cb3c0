// What a made beach's address holds, and how that's written. Anyone can write an address, so
// nothing here vouches for the beach. People share these, so the format mustn't change.
import codec
import ./beach { Few }
import ./grid { Direction, Extent, Spot, direction_between, neighbor, side, spot_count }
import ./labyrinth { Outlets }
import ./layout { Piece, Plan }
import ./shells { Dish, Kind }

// There's a dish for each of the plan's pieces.
pub data Parcel { name: Text, plan: Plan, dishes: List<Dish>, walk: List<Spot> }

const header_size = 7
const bytes_per_row = side / 2

// The size comes first, so that a code that's cut short can't pass for another.
pub fn Parcel.code(self) -> Text {
  body = codec.base64_url(@bytes())
  "{body.size}-{body}"
}

pub fn Parcel.from_code(code: Str) -> Parcel? {
  (size, some(body)) = code.cut('-') else return none
  if size != "{body.size}" { return none }
  from_bytes(try codec.from_base64_exact(body, codec.base64_url_safe))
}

// The walk is last, since its bytes never end a code with a `-`, which a chat might leave off.
fn Parcel.bytes(self) -> List<u8> {
  plan = @plan
  header: List<u8> = [
    u8(plan.columns), u8(plan.rows), u8(plan.raker), u8(plan.stride), u8(plan.reach),
    u8(plan.pieces.size), u8(@walk.size),
  ]
  grooves = List.filled_by(plan.rows * bytes_per_row, pair => {
    u8(groove_mark(plan.outlets, 2 * pair) * 16 + groove_mark(plan.outlets, 2 * pair + 1))
  })

  pieces = plan.pieces.map(piece => u8(Int(piece.kind) * spot_count + piece.spot))
  dishes = @dishes.map(dish => u8(Int(dish.shape) * spot_count + dish.spot))
  header + grooves + pieces + dishes + @name.bytes + @walk.map(spot => u8(spot))
}

// This is 0 for no groove, or else counts the directions from 1.
fn groove_mark(outlets: Outlets, spot: Spot) -> Int {
  next = outlets[spot] else return 0
  1 + Int(direction_between(spot, next))
}

fn from_bytes(bytes: [u8]) -> Parcel? {
  [columns, rows, raker, stride, reach, shells, steps, ..] = bytes else return none
  pieces_at = header_size + Int(rows) * bytes_per_row
  dishes_at = pieces_at + shells
  name_at = dishes_at + shells
  walk_at = bytes.size - steps
  if walk_at < name_at { return none }

  plan = Plan {
    columns: try Extent.of(columns),
    rows: try Extent.of(rows),
    raker: try Spot.of(raker),
    outlets: try read_outlets(bytes[header_size..pieces_at]),
    pieces: bytes[pieces_at..dishes_at].map(read_piece),
    stride: try Few.of(stride),
    reach: try Few.of(reach),
  }

  (dishes, walk) = (bytes[dishes_at..name_at], bytes[walk_at..])
  if dishes.any(byte => byte >= 2 * spot_count) or walk.any(byte => byte >= spot_count) {
    return none
  }

  Parcel {
    name: try bytes[name_at..walk_at].utf8(),
    plan,
    dishes: dishes.map(read_dish),
    walk: walk.map(byte => Int(byte) % spot_count),
  }
}

// It's none if a mark is no direction, or leads off the grid.
fn read_outlets(grooves: [u8]) -> Outlets? {
  var outlets = List<Spot?>.filled(spot_count, none)
  for spot in 0..spot_count {
    pair = Int(grooves.get(spot / 2) else break)
    mark = if spot % 2 == 0 { pair / 16 } else { pair % 16 }
    if mark > 0 {
      outlets[spot] = try neighbor(spot, try Direction.all.get(mark - 1))
    }
  }

  outlets
}

fn read_piece(byte: u8) -> Piece {
  Piece { kind: Kind.all[Int(byte) / spot_count], spot: Int(byte) % spot_count }
}

fn read_dish(byte: u8) -> Dish {
  Dish { shape: if byte < spot_count { :bowl } else { :saucer }, spot: Int(byte) % spot_count }
}

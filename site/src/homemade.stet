// A beach that a player made. Whoever wrote its address, it has to pass the same checks.
import unicode
import ./beach { Beach, Few, Tide }
import ./layout { Layout, most_steps }
import ./parcel { Parcel }
import ./puzzle { Puzzle }
import ./shells { Shell }

pub const longest_name = 30

pub type Homemade { pub readonly parcel: Parcel }
  claim unpack(@parcel) is not none

pub fn Homemade.of(parcel: Parcel) -> Homemade? {
  if unpack(parcel) is none { none } else { Homemade { parcel } }
}

pub fn Homemade.puzzle(self) -> Puzzle { unpack(@parcel) else panic("it has been unpacked before") }

// A letter with its accents counts as one character, and so does an emoji.
pub fn length_of(name: Str) -> Int { unicode.grapheme_count(name) }

pub fn is_blank(name: Str) -> Bool {
  name.chars.all(it => it.is_space() or unicode.is_default_ignorable(it))
}

fn unpack(parcel: Parcel) -> Puzzle? {
  if is_blank(parcel.name) or length_of(parcel.name) > longest_name { return none }
  layout = try Layout.of(parcel.plan)
  if layout.flaw() is not none or parcel.walk.size > most_steps { return none }
  if parcel.dishes.size != layout.pieces.size { return none }
  for i, dish in parcel.dishes {
    if not layout.labyrinth.ground.is_sand(dish.spot) { return none }
    if dish.spot == layout.pieces[i].spot { return none }
    if parcel.dishes[..i].any(other => other.spot == dish.spot) { return none }
  }

  shells = List.filled_by(layout.pieces.size, i => Shell {
    kind: layout.pieces[i].kind,
    spot: layout.pieces[i].spot,
    dish: parcel.dishes[i],
  })

  // No step is allowed after a win, so the last wave is the first that leaves every shell home.
  waves = try Few.of(parcel.walk.size / layout.stride)
  tide = Tide { stride: layout.stride, waves, reach: layout.reach }
  Puzzle.of(Beach(layout.labyrinth, shells, tide), parcel.walk)
}

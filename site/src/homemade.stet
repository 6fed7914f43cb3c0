// A beach that a player made. Whoever wrote its address, it has to pass the same checks.
import unicode
import ./beach { Beach, Few, Tide }
import ./layout { Layout, Plan, most_steps }
import ./parcel { Parcel }
import ./puzzle { Puzzle }
import ./shells { Shell }

pub const longest_name = 30

pub type Homemade { pub readonly parcel: Parcel }
  claim unpack(@parcel) is not none and @parcel.fits()
  claim not is_blank(@parcel.name) and length_of(@parcel.name) <= 30

pub fn Homemade.of(parcel: Parcel) -> Homemade? {
  if unpack(parcel) is none { none } else { Homemade { parcel } }
}

pub fn Homemade.puzzle(self) -> Puzzle {
  spec start = result.start

  // It's just what the parcel holds.
  claim Plan.of(start) == @parcel.plan and result.walk == @parcel.walk
  claim every i, shell in start.shells { shell.dish == @parcel.dishes[i] }

  // It's within every limit, and its last wave is the one with which its walk wins.
  claim start.labyrinth.ground.columns <= 7 and start.labyrinth.ground.rows <= 6
  claim 2 <= start.tide.stride <= 5 and 1 <= start.tide.reach <= 6
  claim result.walk.size == start.tide.steps() <= 12

  // It holds nothing that making refuses.
  claim every i, shell in start.shells {
    shell.spot != start.labyrinth.raker
      and not shell.is_home()
      and every other in start.shells[..i] {
        other.kind != shell.kind
          and other.spot != shell.spot
          and other.dish?.spot != shell.dish?.spot
      }
  }

  unpack(@parcel) else panic("it has been unpacked before")
}

// A letter with its accents counts as one character, and so does an emoji.
pub fn length_of(name: Str) -> Int { unicode.grapheme_count(name) }

pub fn is_blank(name: Str) -> Bool {
  name.chars.all(it => it.is_space() or unicode.is_default_ignorable(it))
}

fn unpack(parcel: Parcel) -> Puzzle? {
  if is_blank(parcel.name) or length_of(parcel.name) > longest_name { return none }
  layout = try Layout.of(parcel.plan)
  if layout.flaw() is not none or parcel.walk.size > most_steps { return none }
  if parcel.dishes.size != layout.pieces.size { return none }
  for i, dish in parcel.dishes {
    if not layout.labyrinth.ground.is_sand(dish.spot) { return none }
    if dish.spot == layout.pieces[i].spot { return none }
    if parcel.dishes[..i].any(other => other.spot == dish.spot) { return none }
  }

  shells = List.filled_by(layout.pieces.size, i => Shell {
    kind: layout.pieces[i].kind,
    spot: layout.pieces[i].spot,
    dish: parcel.dishes[i],
  })

  // No step is allowed after a win, so the last wave is the first that leaves every shell home.
  waves = try Few.of(parcel.walk.size / layout.stride)
  tide = Tide { stride: layout.stride, waves, reach: layout.reach }
  Puzzle.of(Beach(layout.labyrinth, shells, tide), parcel.walk)
}

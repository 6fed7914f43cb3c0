// Every beach that can be visited, and the code that stands for it in a link and in saved progress.
import time { Date }
import ./beach { Tide }
import ./coast { coves, recipe }
import ./generator { Recipe, generate }
import ./homemade { Homemade }
import ./parcel { Parcel }
import ./puzzle { Puzzle }

pub type Breadth = small | medium | large

pub type CoveIndex = Int where 0 <= it < coves.size

pub type Place =
  | cove(index: CoveIndex)
  | daily(day: Date)
  | wild(breadth: Breadth, seed: Size)
  | made(Homemade)

fn wild_recipe(breadth: Breadth) -> Recipe {
  tide = Tide { stride: 3, waves: 3, reach: 4 }
  match breadth {
    :small => recipe((5, 4), [:bowl, :saucer], Tide { ..tide, waves: 2 }, rocks: 1)
    :medium => recipe((6, 5), [:saucer, :bowl, :saucer], tide, rocks: 3)
    :large => recipe((7, 5), [:bowl, :saucer, :bowl, :saucer], Tide { ..tide, waves: 4 }, rocks: 4)
  }
}

pub fn Place.puzzle(self) -> Puzzle {
  match self {
    :cove(index) => generate(coves[index].recipe, coves[index].seed)
    :daily(day) => generate(wild_recipe(:medium), day.year * 10_000 + day.month * 100 + day.day)
    :wild(breadth, seed) => generate(wild_recipe(breadth), seed)
    :made(beach) => beach.puzzle()
  }
}

// Where Next beach leads. `seed` picks the beach if that's a wild one.
pub fn Place.next(self, seed: Size) -> Place {
  // No named beach is skipped, and nothing but the one before leads to it.
  claim every index: CoveIndex {
    (result == :cove(index)) == (self is :cove(previous) and previous == index - 1)
  }

  match self {
    :cove(index) if index + 1 < coves.size => :cove(index + 1)
    :cove(_) => :wild(:large, seed)
    :daily(_) | :made(_) => :wild(:medium, seed)
    :wild(breadth, _) => :wild(breadth, seed)
  }
}

pub fn Place.title(self) -> Text {
  match self {
    :cove(index) => "{index + 1}. {coves[index].name}"
    :daily(day) => "The beach of {day}"
    :wild(breadth, _) => "A {breadth.name} wild beach"
    :made(beach) => beach.parcel.name
  }
}

pub fn Place.advice(self) -> Text {
  match self {
    :cove(index) => coves[index].advice
    :daily(_) => "Everyone gets the same beach on this day. Send a friend this page's address."
    :wild(_, _) =>
      "This beach was made from a walk that solves it. Find that walk, or one of your own."
    :made(_) => "A player made this beach from a walk that solves it. Send a friend its link."
  }
}

pub fn Place.code(self) -> Text {
  match self {
    :cove(index) => "{index + 1}"
    :daily(day) => "{day}"
    :wild(breadth, seed) => "{breadth.name}-{seed}"
    :made(beach) => "made-{beach.parcel.code()}"
  }
}

pub fn Place.from_code(code: Str) -> Place? {
  if code.to_int() is some(number) and 1 <= number <= coves.size { return :cove(number - 1) }
  if Date.parse(code) is some(day) { return :daily(day) }
  (name, some(rest)) = code.cut('-') else return none
  if name == "made" { return :made(try Homemade.of(try Parcel.from_code(rest))) }
  :wild(try Breadth.from_name(name), try Size.of(try rest.to_int()))
}

// So a link opens the beach that it was made on, and no two beaches share a prize.
pub proof fn a_code_leads_back(place: Place) {
  claim Place.from_code(place.code()) == place

  if place is :made(beach) { a_made_code_leads_back(beach) }
}

proof fn a_made_code_leads_back(beach: Homemade) {
  claim Place.from_code(Place.made(beach).code()) == Place.made(beach)

  parcel.a_code_reads_back(beach.parcel)
  prove Place.made(beach).code().cut('-') == ("made", some(beach.parcel.code()))
  prove Homemade.of(beach.parcel) == beach
}

// Besides what its name needs, a made beach's code has at most 100 characters.
pub proof fn a_code_is_short(beach: Homemade) {
  claim Place.made(beach).code().size <= 100 + beach.parcel.name.size * 4 / 3
}

pub proof fn a_cut_code_names_no_beach(beach: Homemade, cut: Str) {
  require Place.made(beach).code().starts_with(cut) and cut != Place.made(beach).code()
  claim Place.from_code(cut) is none

  if cut.strip_prefix("made-") is some(rest) { parcel.a_cut_code_holds_nothing(beach.parcel, rest) }
}

// Layouts, drafts and made beaches for tests to start from.
import ../draft { Draft }
import ../grid { Spot }
import ../layout { Layout, Plan }
import ../parcel { Parcel }
import ../places { Place }
import ../shells { Dish }
import ./sketches { at }
import ./walking { walk_from, walk_on }

pub fn layout_at(place: Place) -> Layout {
  Layout.of(Plan.of(place.puzzle().start)) else panic("no draft can start here")
}

// Puts a rock on the spot, or lifts the one that's there. Returns false if that's refused.
pub fn choose_for_rock(edit layout: Layout, spot: Spot) -> Bool {
  {
    if layout.labyrinth.ground.is_sand(spot) {
      layout.put_rock(spot)
    } else {
      layout.lift_rock(spot)
    }
  } catch _ {
    return false
  }

  true
}

// Beach 9 in Record, with three steps taken and the mussel in its bowl.
pub fn half_made() -> Draft {
  var draft = Draft(layout_at(:cove(8)))
  draft.record()
  walk_on(edit draft, "up left left")
  draft.make(:dish(:mussel, :bowl))
  draft
}

pub const rhys_name = "Rhys's ракушки <b>&"

// Beach 9, which is drawn in playing.tests, with two other dishes.
pub fn rhys_parcel() -> Parcel {
  Parcel {
    name: rhys_name,
    plan: Plan.of(Place.cove(8).puzzle().start),
    dishes: [Dish { spot: at(3, 2), shape: :saucer }, Dish { spot: at(4, 2), shape: :bowl }],
    walk: walk_from(at(5, 3), "up left left up left left"),
  }
}

pub fn code_of(parcel: Parcel) -> Text { "made-{parcel.code()}" }

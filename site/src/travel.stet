// Which beach the address names, how to get to another, and the prizes won on the way.
import locale
import router
import storage
import time
import ./coast { coves }
import ./collection { Collection, Prize }
import ./gallery { Gallery }
import ./places { Breadth, Place }

live saved = storage.slot("sand-labyrinth.collection", Collection {})
pub live collection = @saved.value

// Finishing a beach works even if this can't be saved.
live saved_gallery = storage.slot("sand-labyrinth.gallery", Gallery {}, shows_notice: false)
pub live own_beaches = @saved_gallery.value.places()

pub live linked_place = Place.from_code(router.query("beach") else "")
pub live is_link_mistyped = router.query("beach") is not none and @linked_place is none

// The address goes on naming a beach while the draft is shown, so that it's still the current one.
pub live is_making = @linked_place is not none and router.query("making") is not none

pub fn starting_place() -> Place { @linked_place else @collection.first_unsolved() else today() }

pub fn today() -> Place {
  :daily(locale.local_date(Clock.now()) else time.date(Clock.now()))
}

fn new_seed() -> Size { Random.below(1_000_000) }

pub fn somewhere_wild(breadth: Breadth) -> Place { :wild(breadth, new_seed()) }

pub fn go_to(place: Place) { router.push("?beach={place.code()}") }

// Has the address name this beach, and adds nothing for Back to return to.
pub fn stay_at(place: Place) { router.replace("?beach={place.code()}") }

pub fn go_to_draft(place: Place) { router.push("?beach={place.code()}&making") }

pub fn go_on_from(place: Place) { go_to(place.next(new_seed())) }

pub fn award(place: Place, prize: Prize) { @saved.change(it => it.award(place.code(), prize)) }

// The beach takes its draft's place, which Back could no longer return to.
pub fn open_finished(place: Place) {
  code = place.code()
  @saved_gallery.change(it => it.add(code))
  stay_at(place)
}

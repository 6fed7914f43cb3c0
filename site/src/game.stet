// The beach that's being played.
import ./places { Place }

pub var place = Place.cove(0)
pub live beach = @place.puzzle().start

// What's in a maker's hand. It's apart from hand.stet's var, so that the words and the painting can
// use it without importing the page's state.
import ./grid { Spot }
import ./shells { Kind }

pub type Thing = shell(Kind) | rock

// What has been picked, and the spot that it's held over.
pub data Held { thing: Thing, spot: Spot }

// The page shows either a game, or a draft in one of its two stages.
pub type Stage = playing | laying_out | recording

// In Lay out no wave comes, so there's no forecast, and no end to the walk.
pub fn Stage.has_tide(self) -> Bool { self != :laying_out }

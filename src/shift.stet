// How far a time may be moved, by a departure change, a stretch or a whole plan.

// A change counts as small up to this many minutes, either way.
pub const max_minutes = 20

pub type Shift = Int where -max_minutes <= it <= max_minutes

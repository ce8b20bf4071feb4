// How fast paint goes back into the air, whether a pot pours it or it's washed off the wall.

// Paint slows to a drip while this many grains are in the air, which limits the work of a step.
// It can't just wait, since prisms can keep more than this circling for as long as the sun shines.
pub const most_falling = 30_000

// How many grains flow in one step from a heap of this size.
pub fn flow_from(grains: Int) -> Int { min(3 + grains / 200, 16) }
